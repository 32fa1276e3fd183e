// The one array of records, and the doubly linked lists that run through it.
//
// A record is free, or in one of the places' lists, or on its way from one to another. The claims
// here say how each call moves it, so that no other module has to think about links.

import ./chains {
  Chains, adding_is_sound, all_in_last, all_nowhere, has_a_head, look_at_head, look_at_record,
  moving_is_sound, nowhere, removing_is_sound, starts_sound,
}
import ./record { Generation, Record, no_record }
import ./slots { ListNumber, Place, Slot, Tick, lane_count, list_at, list_count, this_round }

// In the model, the free records are in one more list.
pub const free_list = list_count

// The two records on either side of a timer that was cancelled.
type Gap { previous: u32 = no_record, next: u32 = no_record }

pub type Lists<T: Owned> {
  pub readonly records: List<Record<T>>,
  pub readonly first_free: u32,
  // The first record of each list.
  heads: Box<[u32; list_count]>,
  // The last cancel's neighbors are seldom in the cache, and writing to them would hold up every
  // later write. So they're fetched, and only joined before the links are next followed.
  gap: Gap,
  // The one place whose lists may be popped, because it's firing or cascading.
  pub readonly draining: ProofOnly<Place>,
  model: ProofOnly<Chains>,
}
  claim 0 < @records.size <= 1 << 32 and @model.homes.size == @records.size
  claim @model.is_sound() and @model.heads.size == free_list + 1
  claim @first_free == @model.heads[free_list]
  claim every list in 0..list_count { @heads[list] == @model.heads[list] }
  claim every index in 0..@records.size { agrees(@records[index], index, @model, @gap, @draining) }
  claim is_gap(@gap, @model, @draining)

// Whether a record is as the model says. Its links may only be out of date beside the gap, or at
// the front of a list that's draining.
spec fn agrees<T: Owned>(
  record: Record<T>,
  index: Int,
  model: Chains,
  gap: Gap,
  draining: Place,
) -> Bool {
  require model.has_valid_sizes(), 0 <= index < model.homes.size

  (home, node) = (model.homes[index], model.nodes[index])
  (record.event is none) == (index == no_record or home == free_list)
    and (home == nowhere or record.links.next() == node.next or index == gap.previous)
    and (not is_listed(home)
      or record.links.previous() == node.previous
      or index == gap.next
      or (node.previous == no_record and home / lane_count == draining))
}

// Whether there's no gap, or it's between two neighbors in a list that isn't draining.
spec fn is_gap(gap: Gap, model: Chains, draining: Place) -> Bool {
  require model.has_valid_sizes()

  if gap.previous == no_record { return gap.next == no_record }
  gap.previous < model.homes.size
    and is_listed(model.homes[gap.previous])
    and model.homes[gap.previous] / lane_count != draining
    and gap.next == model.nodes[gap.previous].next
}

// Makes empty lists, and free records whose indexes go up to `last_index`.
pub fn Lists.new(last_index: u32) -> Lists<T> {
  claim result.records.size == last_index + 1 and result.draining == this_round
  claim every index in 1..result.records.size { result.homes()[index] == free_list }

  records = List.filled_by(Int(last_index) + 1, index => {
    Record<T>.free(next: if index < last_index { u32(index + 1) } else { no_record })
  })

  // The model starts with every record in the free list.
  proof starts_sound(last_index + 1, free_list + 1)
  Lists {
    records,
    first_free: if last_index > 0 { 1 } else { no_record },
    heads: Box.of([no_record; list_count]),
    gap: Gap {},
    draining: proof_only(this_round),
    model: proof_only(all_in_last(last_index + 1, free_list + 1)),
  }
}

// What a save holds of each record that has been used, whether or not it's free now.
pub data SavedRecord { index: u32, generation: Generation }

pub fn Lists.saved_record(self, index: u32) -> SavedRecord {
  SavedRecord { index, generation: @records[index].stamp.generation() }
}

// Returns the index after which every record is still as `new` made it. Those end the free list,
// and a freed record goes in front of them, so this is the most timers that have waited at once.
pub fn Lists.last_used(self) -> u32 {
  claim result < @records.size and (result == no_record or not @is_unused(result))
  claim every index in result + 1..@records.size { @is_unused(index) }

  var next = no_record
  for index in reverse 1..@records.size {
    invariant next == if index < @records.size { index } else { no_record }
    invariant every later in index..@records.size { @is_unused(later) }

    // In an edited save, a record of generation 0 may have a timer or be out of order.
    Record { links, stamp, event } = @records[index]
    if stamp.generation() != 0 or event is not none or links.next() != next { return u32(index) }
    next = u32(index)
  }

  no_record
}

// Gives the records of a new `Lists` their saved generations, and links them so that the saved ones
// will be acquired in the order that they're given, and then the unused ones. Returns none unless
// the saved ones have each index from 1 to their count.
pub fn Lists.with_free(take self, saved: [SavedRecord]) -> Lists<T>? {
  require saved.size < @records.size
  proved require every index in 1..@records.size { @homes()[index] == free_list }
  claim never panics
  claim if result is some(lists) {
    lists.records.size == old @records.size
      and lists.draining == old @draining
      and every index in 1..lists.records.size { lists.homes()[index] == free_list }
  }

  last_index = @records.size - 1
  var records = take @records
  var is_missing = List.filled(records.size, true), first_free = no_record
  is_missing[no_record] = false
  spec var model = all_nowhere(records.size, free_list + 1)
  for at in reverse 0..last_index {
    invariant records.size == last_index + 1 and is_missing.size == records.size
    invariant model.is_sound() and model.homes.size == records.size
    invariant model.heads.size == free_list + 1 and model.heads[free_list] == first_free
    invariant every list in 0..list_count { model.heads[list] == no_record }
    invariant is_missing.count_of(true) == at and not is_missing[no_record]
    invariant every record in records { record.event is none }
    invariant every other in 1..records.size {
      if is_missing[other] {
        model.homes[other] == nowhere
      } else {
        model.homes[other] == free_list and records[other].links.next() == model.nodes[other].next
      }
    }

    saved_or_new = saved.get(at) else SavedRecord { index: u32(at + 1), generation: 0 }
    SavedRecord { index, generation } = saved_or_new
    if is_missing.get(index) != true { return none }
    is_missing[index] = false
    records[index].links.set_next(replace(edit first_free, index))
    records[index].stamp.set(0, false, generation)
    proof adding_is_sound(model, free_list, index)
    spec model = model.with_first(free_list, index)
  }

  Lists { ..self, records, first_free, model: proof_only(model) }
}

// Returns the first record of a list, or `no_record` if it's empty.
pub fn Lists.first(self, list: ListNumber) -> u32 {
  claim if result == no_record { not @homes().has(list) } else { @is_in(result, list) }

  prove every index in 0..@records.size {
    if @homes()[index] == list { @heads[list] != no_record }
  } by {
    has_a_head(@model, index)
  }

  @heads[list]
}

// Returns the record that follows one in its list, or `no_record` if it's the last.
pub fn Lists.after(self, index: u32) -> u32 {
  proved require index < @records.size, @homes()[index] != nowhere
  claim result == no_record or @is_in(result, @homes()[index])

  if index == @gap.previous { @gap.next } else { @records[index].links.next() }
}

pub fn Lists.is_full(self) -> Bool {
  claim result == not @homes().has(free_list)
  claim result or @is_in(@first_free, free_list)

  prove every index in 0..@records.size {
    if @homes()[index] == free_list { @first_free != no_record }
  } by {
    has_a_head(@model, index)
  }

  @first_free == no_record
}

// Puts an event in a free record, and returns that.
pub inline fn Lists.acquire(edit self, take event: T) -> u32 {
  proved require not @is_full()
  claim result == old @first_free and (old self).is_in(result, free_list)
  claim @has_moved(old self, result, nowhere) and @has_same_stamps(old self)
  claim identical(@records[result].event, some(event)) and @has_same_events(old self, result)

  index = @first_free
  proof {
    look_at_record(@model, index)
    removing_is_sound(@model, index)
  }

  edit record = @records[index]
  @first_free = record.links.next()
  record.event = event
  @model = proof_only(@model.without(index))
  index
}

// Frees a record that has left its list, and returns its event.
pub inline fn Lists.release(edit self, index: u32) -> T {
  proved require @is_in(index, nowhere)
  claim @has_moved(old self, index, free_list) and @has_same_stamps(old self)
  claim @first_free == index
  claim identical(some(result), old @records[index].event) and @has_same_events(old self, index)

  edit record = @records[index]
  event = record.event.take() else panic("only a waiting timer is released")
  record.links.set_next(replace(edit @first_free, index))
  @model = proof_only(@model.with_first(free_list, index))
  event
}

pub inline fn Lists.stamp(
  edit self,
  index: u32,
  due: Tick,
  is_distant: Bool,
  generation: Generation,
) {
  claim @records[index].stamp.holds(due, is_distant, generation)
  claim @homes() == (old self).homes() and @draining == old @draining
  claim @has_same_events(old self, nowhere)
  claim every other in 0..@records.size {
    other == index or @records[other].stamp == old @records[other].stamp
  }

  @records[index].stamp.set(due, is_distant, generation)
}

// Puts a record at the front of a list.
pub inline fn Lists.push(edit self, list: ListNumber, index: u32) {
  proved require @is_in(index, nowhere)
  claim @has_moved(old self, index, list) and @has_same_timers(old self)
  claim @has_gap() == (old self).has_gap()

  // The model stays sound, so the writes below only have to agree with it.
  proof adding_is_sound(@model, list, index)
  next = replace(edit @heads[list], index)
  @records[index].links.put_before(next)
  @records[next].links.set_previous(index)
  @model = proof_only(@model.with_first(list, index))
}

// Takes the first record out of a list that's draining, and fetches the next.
pub inline fn Lists.pop(edit self, list: ListNumber) -> u32 {
  proved require list / lane_count == @draining, @first(list) != no_record
  claim (old self).is_in(result, list)
  claim @has_moved(old self, result, nowhere) and @has_same_timers(old self)
  claim @has_gap() == (old self).has_gap()

  // The next record isn't in the cache yet, so it's left with a `previous` that's out of date.
  index = @heads[list]
  next = @records[index].links.next()
  @heads[list] = next
  @records.prefetch(next)
  @model = proof_only(@model.without(index))
  index
}

// Takes the first record out of any list.
pub inline fn Lists.remove_first(edit self, list: ListNumber) {
  proved require not @has_gap(), @first(list) != no_record
  claim @has_moved(old self, (old self).first(list), nowhere) and @has_same_timers(old self)

  index = @heads[list]
  proof removing_is_sound(@model, index)
  next = @records[index].links.next()
  @heads[list] = next
  @records[next].links.set_previous(no_record)
  @model = proof_only(@model.without(index))
}

// Takes a record that isn't first out of any list.
pub inline fn Lists.remove_later(edit self, index: u32) {
  proved require not @has_gap(), index < @records.size, is_listed(@homes()[index])
  proved require @first(@homes()[index]) != index
  claim @has_moved(old self, index, nowhere) and @has_same_timers(old self)

  proof {
    look_at_record(@model, index)
    removing_is_sound(@model, index)
  }

  join(edit @records, gap_at(@records[index]))
  @model = proof_only(@model.without(index))
}

// Takes a record that isn't first out of a list that isn't draining, and leaves a gap there.
pub inline fn Lists.open_gap(edit self, index: u32) {
  proved require not @has_gap(), index < @records.size, is_listed(@homes()[index])
  proved require @homes()[index] / lane_count != @draining
  proved require @records[index].links.previous() != no_record
  claim @has_moved(old self, index, nowhere) and @has_same_timers(old self)

  proof removing_is_sound(@model, index)
  gap = gap_at(@records[index])
  @records.prefetch(gap.previous)
  @records.prefetch(gap.next)
  @gap = gap
  @model = proof_only(@model.without(index))
}

pub inline fn Lists.close_gap(edit self) {
  claim not @has_gap() and @homes() == (old self).homes() and @draining == old @draining
  claim @has_same_timers(old self)

  join(edit @records, replace(edit @gap, Gap {}))
}

fn gap_at<T: Owned>(record: Record<T>) -> Gap {
  Gap { previous: record.links.previous(), next: record.links.next() }
}

inline fn join<T: Owned>(edit records: [Record<T>], gap: Gap) {
  records[gap.previous].links.set_next(gap.next)
  records[gap.next].links.set_previous(gap.previous)
}

// Moves all of a slot's records into the round, each to the lane that it was in.
pub inline fn Lists.move_to_round(edit self, slot: Slot) {
  proved require not @has_gap(), @draining == this_round, @is_empty(this_round)
  claim @has_moved_lanes(old self, slot, lane_count)

  for lane in 0..lane_count {
    invariant @has_moved_lanes(old self, slot, lane)

    @move_list(list_at(slot, lane), list_at(this_round, lane))
  }
}

inline fn Lists.move_list(edit self, from: ListNumber, to: ListNumber) {
  proved require not @has_gap(), from != to, to / lane_count == @draining, not @homes().has(to)
  claim identical(@records, old @records) and @draining == old @draining and not @has_gap()
  claim @free_count() == (old self).free_count()
  claim every index in 0..@records.size {
    home = (old self).homes()[index]
    @homes()[index] == if home == from { to } else { home }
  }

  // A list's links don't say which list it is, so only its head has to move.
  proof moving_is_sound(@model, from, to)
  @heads[to] = replace(edit @heads[from], no_record)
  @model = proof_only(@model.with_list_moved(from, to))
}

// Tells the proofs that another place is draining. It does nothing at run time.
pub inline fn Lists.start_draining(edit self, place: ProofOnly<Place>) {
  proved require @is_empty(@draining), not @has_gap()
  claim @draining == place and @homes() == (old self).homes() and identical(@records, old @records)
  claim @has_gap() == (old self).has_gap()

  @draining = place
}

// The list that each record is in, which may be `free_list` or `nowhere`.
pub spec fn Lists.homes(self) -> [Int] { @model.homes }

pub spec fn Lists.free_count(self) -> Int { @homes().count_of(free_list) }

// Whether a record is free, has never held a timer, and is followed by the next in the array.
pub spec fn Lists.is_unused(self, index: Int) -> Bool {
  @is_in(index, free_list)
    and @records[index].stamp.generation() == 0
    and @model.nodes[index].next == if index + 1 < @records.size { index + 1 } else { no_record }
}

// Whether a home is one of the places' lists.
pub spec fn is_listed(home: Int) -> Bool { 0 <= home < list_count }

pub spec fn Lists.is_in(self, index: Int, home: Int) -> Bool { @model.is_in(index, home) }

pub spec fn Lists.is_empty(self, place: Place) -> Bool {
  every home in @homes() { not is_listed(home) or home / lane_count != place }
}

pub spec fn Lists.has_gap(self) -> Bool { @gap.previous != no_record }

// Whether one record has gone to a new home, and the others have stayed.
pub spec fn Lists.has_moved(self, before: Lists<T>, index: Int, home: Int) -> Bool {
  0 < index < before.records.size
    and @homes() == before.homes().with_item_at(index, home)
    and @draining == before.draining
}

// Whether the first `lanes` of a slot's lists have gone to the round, and nothing else has changed.
pub spec fn Lists.has_moved_lanes(self, before: Lists<T>, slot: Slot, lanes: Int) -> Bool {
  identical(@records, before.records)
    and @draining == before.draining
    and not @has_gap()
    and @free_count() == before.free_count()
    and every index in 0..@records.size {
      home = before.homes()[index]
      lane = home - list_at(slot, 0)
      @homes()[index] == if 0 <= lane < lanes { list_at(this_round, 0) + lane } else { home }
    }
}

pub spec fn Lists.has_same_timers(self, before: Lists<T>) -> Bool {
  @has_same_stamps(before) and @has_same_events(before, nowhere)
}

pub spec fn Lists.has_same_stamps(self, before: Lists<T>) -> Bool {
  @records.size == before.records.size
    and every index in 0..@records.size { @records[index].stamp == before.records[index].stamp }
}

pub spec fn Lists.has_same_events(self, before: Lists<T>, changed: Int) -> Bool {
  @records.size == before.records.size and every index in 0..@records.size {
    index == changed or identical(@records[index].event, before.records[index].event)
  }
}

// A record has an event unless it's free.
pub proof fn look_at_home<T: Owned>(lists: Lists<T>, index: Int) {
  require 0 <= index < lists.records.size

  claim (lists.records[index].event is none)
    == (index == no_record or lists.homes()[index] == free_list)
  claim lists.homes()[no_record] == nowhere
}
