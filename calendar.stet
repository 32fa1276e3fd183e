// Keeps each timer in the slot that its due tick falls in, and moves the clock from one timer to
// the next. It knows a timer by its record's index, and leaves handles to wheel.stet.

import ./chains { nowhere }
import ./lists { Lists, SavedRecord, free_list, is_listed, look_at_home }
import ./record { Generation, Links, distant_delay, gives_its_tick, no_record }
import ./slots {
  Lane, Level, ListNumber, Place, Slot, Tick, arrival, arrival_stays, arrives_in_time, arrives_now,
  digit_of, earliest_start, is_due_within, lane_count, lane_for, level_for, list_at, list_count,
  may_wait_in, rounded_down, slot_at, slot_for, slots_per_wheel, starts_a_slot, this_round,
  waits_in_time, wheel_count,
}
import ./stops { Stops }

part calendar_saving, proofs/calendar

pub type Calendar<T: Owned> {
  pub readonly lists: Lists<T>,
  // The due tick of each record whose stamp says that it's distant.
  distant_dues: List<Tick>,
  stops: Stops,
  // The round's lanes fire a timer each in turn, so each has time to fetch its next record. This
  // has a bit for each lane that's left in this pass over them, and above those, for the next.
  turns: u64,
  // The tick that each record's timer was scheduled for.
  pub readonly dues: ProofOnly<List<Tick>>,
}
  claim @distant_dues.size == @lists.records.size and @dues.size == @lists.records.size
  claim @turns < 1 << (2 * lane_count)

// Makes a calendar whose records' indexes go up to `last_index`.
pub fn Calendar.new(last_index: u32, now: Tick) -> Calendar<T> {
  claim result.is_ready(now)
  claim result.lists.records.size == last_index + 1 and result.lists.free_count() == last_index
  claim every index in 0..=last_index { not result.is_waiting(index) }

  // Zeros that are allocated first are the likeliest to get fresh pages, which cost nothing yet.
  distant_dues: List<Tick> = List.filled(Int(last_index) + 1, 0)
  lists = Lists<T>.new(last_index)
  proof look_at_home(lists, no_record)
  Calendar { lists, dues: proof_only(distant_dues), distant_dues, stops: Stops.new(), turns: 0 }
}

pub fn Calendar.due_of(self, index: u32, now: Tick) -> Tick {
  proved require index < @dues.size and @is_stamped(index, now)
  claim never panics
  claim result == @dues[index]

  stamp = @lists.records[index].stamp
  if stamp.is_distant() { @distant_dues[index] } else { now + stamp.delay(now) }
}

// Puts a timer in the first free record, and returns that.
pub inline fn Calendar.add(
  edit self,
  now: Tick,
  due: Tick,
  generation: Generation,
  take event: T,
) -> u32 {
  proved require @is_ready(now), now <= due, not @lists.is_full()
  claim never panics
  claim @is_ready(now)
  claim has_read_few_links()
  claim result == old @lists.first_free
    and result < @dues.size
    and not (old self).is_waiting(result)
  claim @dues == (old @dues).with_item_at(result, due)
  claim identical(@lists.records[result].event, some(event))
  claim @lists.has_same_events(old @lists, result)
  claim every index in 0..@dues.size {
    @lists.records[index].stamp.generation()
      == if index == result { generation } else { old @lists.records[index].stamp.generation() }
  }

  claim @lists.free_count() == (old @lists).free_count() - 1

  index = @fill_record(now, due, generation, event)
  proof arrives_in_time(due, now, wheel_count)
  @link(index, slot_for(due, due - now), proof_only(now), proof_only(wheel_count))
  index
}

// Writes a timer in the first free record, and returns that. It's in no list until it's linked.
inline fn Calendar.fill_record(
  edit self,
  now: Tick,
  due: Tick,
  generation: Generation,
  take event: T,
) -> u32 {
  proved require @is_ready(now), now <= due, not @lists.is_full()
  claim @is_sound(now, wheel_count) and @is_stamped(result, now)

  index = @lists.acquire(event)
  is_distant = due - now >= distant_delay
  if is_distant { @distant_dues[index] = due }
  @lists.stamp(index, due, is_distant, generation)
  @dues = proof_only(@dues.with_item_at(index, due))
  proof stays_sound(old self, self, now, wheel_count)

  index
}

// Puts a timer at the front of one of a slot's lists.
inline fn Calendar.link(
  edit self,
  index: u32,
  slot: Slot,
  now: ProofOnly<Tick>,
  pending: ProofOnly<Int>,
) {
  proved require @is_sound(now, pending), @lists.is_in(index, nowhere), @is_stamped(index, now)
  proved require @would_find(index, slot, now, pending)
  claim never panics
  claim @is_sound(now, pending)
  claim @lists.has_moved(old @lists, index, list_at(slot, lane_for(index)))
  claim @lists.has_same_timers(old @lists) and @lists.has_gap() == (old @lists).has_gap()
  claim @dues == old @dues and @turns == old @turns

  spec before = self
  @lists.push(list_at(slot, lane_for(index)), index)
  @stops.add(slot)
  proof linking_is_sound(before, self, index, slot, now, pending)
}

// Frees a waiting timer's record, and returns its event.
pub inline fn Calendar.remove(edit self, index: u32, now: Tick) -> T {
  proved require @is_ready(now), @is_waiting(index)
  claim never panics
  claim has_read_few_links()
  claim @is_ready(now) and @has_freed(old self, index, result)

  spec before = self
  proof look_at_timer(self, index, now)
  @lists.close_gap()
  record = @lists.records[index]
  may_be_due = record.stamp.delay(now) == 0
  if record.links.previous() == no_record or may_be_due {
    @unlink_at_once(index, now)
  } else {
    @lists.open_gap(index)
  }

  event = @lists.release(index)
  proof stays_sound(before, self, now, wheel_count)
  event
}

// Unlinks a timer that may be first in its list, or whose list is being fired.
fn Calendar.unlink_at_once(edit self, index: u32, now: Tick) {
  proved require index < @dues.size, not @lists.has_gap(), @is_stamped(index, now)
  proved require is_home(@lists.homes()[index], index, @dues[index])
  claim never panics
  claim Links.next.calls.size <= 1 and Links.previous.calls.size <= 1
  claim Lists.first.calls.size <= wheel_count + 1
  claim @lists.has_moved(old @lists, index, nowhere) and @lists.has_same_timers(old @lists)
  claim identical(self, Calendar { ..old self, lists: @lists })

  // A record doesn't say whether it's in the round or which wheel it's in, so each is tried.
  firing = list_at(this_round, lane_for(index))
  if @lists.first(firing) == index { return @lists.remove_first(firing) }

  due = @due_of(index, now)
  spec home = @lists.homes()[index]
  for level in 0..wheel_count {
    invariant level <= home / lane_count / slots_per_wheel or @lists.first(home) != index

    list = list_at(slot_at(due, level), lane_for(index))
    if @lists.first(list) == index { return @lists.remove_first(list) }
  }

  @lists.remove_later(index)
}

// Moves the clock to the earliest timer that's due by `until`, frees its record and returns its
// event. If there's none, it moves the clock to `until`.
pub inline fn Calendar.fire_next(edit self, edit now: Tick, until: Tick) -> T? {
  proved require @is_ready(now), now <= until
  claim never panics
  claim terminates
  claim @is_ready(now) and old now <= now <= until
  claim if result is some(event) {
    @has_freed(old self, @last_fired(), event) and @dues[@last_fired()] == now
  } else {
    now == until and @has_same_timers(old self) and @are_due_after(until)
  }

  while @turns != 0 or (until >= @stops.quiet_until and @find_turns(edit now, until)) {
    invariant @is_ready(now) and old now <= now <= until and @has_same_timers(old self)
    decreases @turns

    spec before = self
    proof takes_turns(@turns)
    (lane, other_turns) = take_first_turn(@turns)
    list = list_at(this_round, lane)
    if @lists.first(list) == no_record {
      @turns = other_turns  // The rest of this lane was cancelled.
      proof stays_sound(before, self, now, wheel_count)
      continue
    }

    index = @lists.pop(list)
    @turns = other_turns | (u64(@lists.first(list) != no_record) << (lane_count + lane))
    prove every other in 0..lane_count {
      if has_turn(before.turns, other) {
        has_turn(@turns, other) or (other == lane and not @lists.homes().has(list))
      }
    }

    event = @lists.release(index)
    proof {
      look_at_home(before.lists, index)
      look_at_timer(before, index, now)
      stays_sound(before, self, now, wheel_count)
    }

    return event
  }

  proof waits_quietly(self, now, until)
  now = until
  none
}

// Returns the lane whose turn comes first, and the turns that are left after it.
inline fn take_first_turn(turns: u64) -> (Lane, u64) {
  turn = turns.trailing_zeros()
  without_lowest_bit = turns & (turns - 1)

  // If this pass has no turns left, the turn is in the next pass, whose bits then move down to take
  // its place. `lane_count` is a power of two, so this is `lane_count` then and 0 otherwise, with
  // no branch to mispredict at the end of each pass.
  shift = turn & lane_count
  (turn % lane_count, without_lowest_bit >> shift)
}

// Moves the clock to the next tick that has a timer to fire, and starts a round there. Returns
// false if there's none by `until`.
//
// Besides testing the lanes at once, `simd` keeps this from being inlined into a caller's loop,
// which would then run short of registers.
simd fn Calendar.find_turns(edit self, edit now: Tick, until: Tick) -> Bool {
  proved require @is_ready(now), now <= until, @turns == 0
  claim never panics
  claim terminates
  claim @is_ready(now) and old now <= now <= until and @has_same_timers(old self)
  claim result == (@turns != 0)
  claim if result { @are_in_use(this_round, @turns) } else { @is_quiet(now, until) }

  loop {
    invariant @is_ready(now) and old now <= now <= until and @has_same_timers(old self)
    invariant @turns == 0
    decreases (until - now, Int(@stops.has(slot_at(now, 0))))

    first = @stops.find_first(now)
    tick = first else return false
    if tick > until { return false }

    spec with_gap = self
    @lists.close_gap()
    proof stays_sound(with_gap, self, now, wheel_count)
    if tick > now {
      @arrive(tick, proof_only(now))
      now = tick
    }

    if @stops.has(slot_at(now, 0)) { @start_round(now) }
    if @turns != 0 { return true }
  }
}

// Moves the current tick's timers out of their slot, and gives their lanes their turns.
inline fn Calendar.start_round(edit self, now: Tick) {
  proved require @is_ready(now), @turns == 0, not @lists.has_gap()
  claim never panics
  claim @is_ready(now) and @has_same_timers(old self)
  claim @are_in_use(this_round, @turns) and not @stops.has(slot_at(now, 0))

  slot = slot_at(now, 0)
  @stops.remove(slot)
  @lists.move_to_round(slot)
  @turns = @lanes_in_use(this_round)
  proof round_is_sound(old self, self, now)
}

// Returns a bit for each of a place's lanes that has a timer, and fetches their first records.
inline fn Calendar.lanes_in_use(self, place: Place) -> u64 {
  claim never panics
  claim @are_in_use(place, result)

  var lanes: u64 = 0
  for lane in 0..lane_count {
    invariant lanes < 1 << lane

    first = @lists.first(list_at(place, lane))
    @lists.records.prefetch(first)
    proof adds_a_turn(lanes, lane, first != no_record)
    lanes |= u64(first != no_record) << lane
  }

  lanes
}

// Cascades each coarse slot that starts at the tick which the clock is moving to.
inline fn Calendar.arrive(edit self, tick: Tick, from: ProofOnly<Tick>) {
  proved require @is_ready(from), @turns == 0, not @lists.has_gap()
  proved require from < tick <= @stops.quiet_until
  claim never panics
  claim terminates
  claim @is_ready(tick) and @has_same_timers(old self)
  claim @turns == 0 and not @lists.has_gap()

  proof moves_on(self, from, wheel_count, tick, 1)

  for level in 1..wheel_count {
    // The finer wheels have cascaded, and the last place that drained is empty.
    invariant @is_cascading(tick, level) and @lists.is_empty(@lists.draining)
    invariant @has_same_timers(old self) and rounded_down(tick, level - 1) == tick

    if digit_of(tick, level - 1) != 0 {
      proof skips_the_rest(self, tick, level)
      break
    }

    proof starts_a_slot(tick, level)
    if @stops.has(slot_at(tick, level)) { @cascade(level, tick) }
    proof finishes_a_wheel(self, tick, level)
  }

  spec cascaded = self
  @lists.start_draining(proof_only(this_round))
  proof stays_sound(cascaded, self, tick, wheel_count)
}

// Moves the timers of the coarse slot that the clock has just reached into finer wheels.
fn Calendar.cascade(edit self, level: Level, now: Tick) {
  proved require level > 0, rounded_down(now, level) == now
  proved require @is_cascading(now, level), @lists.is_empty(@lists.draining)
  claim never panics
  claim terminates
  claim @is_cascading(now, level) and @lists.is_empty(@lists.draining)
  claim @has_same_timers(old self) and not @stops.has(slot_at(now, level))

  slot = slot_at(now, level)
  @lists.start_draining(proof_only(slot))
  proof stays_sound(old self, self, now, level)

  // Each lane's next record is fetched from memory while the other lanes take their turns.
  loop {
    invariant @is_cascading(now, level) and @lists.draining == slot and @has_same_timers(old self)
    decreases @count_in(slot)

    spec count = @count_in(slot)
    var is_empty = true
    for lane in 0..lane_count {
      invariant @is_cascading(now, level) and @lists.draining == slot and @has_same_timers(old self)
      invariant if is_empty {
        every done in 0..lane { not @lists.homes().has(list_at(slot, done)) }
      } else {
        @count_in(slot) < count
      }

      invariant @count_in(slot) <= count

      list = list_at(slot, lane)
      if @lists.first(list) == no_record { continue }
      @move_down(list, level, now)
      is_empty = false
    }

    if is_empty {
      proof lanes_are_empty(self, slot)
      break
    }
  }

  spec emptied = self
  @stops.remove(slot)
  proof stays_sound(emptied, self, now, level)
}

// Moves the first timer of a list that's cascading into a finer wheel.
inline fn Calendar.move_down(edit self, list: ListNumber, level: Level, now: Tick) {
  proved require level > 0, rounded_down(now, level) == now, @is_cascading(now, level)
  proved require list / lane_count == slot_at(now, level), @lists.draining == slot_at(now, level)
  proved require @lists.first(list) != no_record
  claim never panics
  claim @is_cascading(now, level) and @lists.draining == old @lists.draining
  claim @has_same_timers(old self)
  claim @count_in(slot_at(now, level)) < (old self).count_in(slot_at(now, level))

  index = @lists.pop(list)
  proof {
    goes_down(old self, index, now, level)
    stays_sound(old self, self, now, level)
  }

  slot = if level == 1 {
    @lists.records[index].stamp.finest_digit()
  } else {
    due = @due_of(index, now)
    slot_for(due, due - now)
  }

  // A timer goes just where it would if it were scheduled now.
  prove slot == slot_for(@dues[index], @dues[index] - now)
  proof arrives_in_time(@dues[index], now, level)
  @link(index, slot, proof_only(now), proof_only(level))
}

// Whether each timer waits where the clock will find it on its due tick. This holds between calls.
pub spec fn Calendar.is_ready(self, now: Tick) -> Bool {
  @is_sound(now, wheel_count) and @has_no_strays() and @lists.draining == this_round
}

pub spec fn Calendar.is_waiting(self, index: Int) -> Bool {
  0 <= index < @lists.records.size and @lists.records[index].event is not none
}

// The record whose timer `fire_next` has just returned. A freed record goes to the front of the
// free list, so the proofs can find it there, and `fire_next` needn't return it too.
pub spec fn Calendar.last_fired(self) -> u32 { @lists.first_free }

pub spec fn Calendar.are_due_after(self, tick: Int) -> Bool {
  every index in 0..@dues.size {
    if @is_waiting(index) { @dues[index] > tick }
  }
}

pub spec fn Calendar.has_same_timers(self, before: Calendar<T>) -> Bool {
  @lists.has_same_timers(before.lists)
    and @dues == before.dues
    and @lists.free_count() == before.lists.free_count()
}

// Whether one timer, which held `event`, has gone, and the others are as they were.
pub spec fn Calendar.has_freed(self, before: Calendar<T>, index: Int, event: T) -> Bool {
  before.is_waiting(index)
    and identical(before.lists.records[index].event, some(event))
    and not @is_waiting(index)
    and @lists.has_same_events(before.lists, index)
    and @lists.has_same_stamps(before.lists)
    and @dues == before.dues
    and @lists.free_count() == before.lists.free_count() + 1
}

// Whether a call has done without walking a list, or searching the lists' heads.
pub spec fn has_read_few_links() -> Bool {
  Links.next.calls.size <= 1
    and Links.previous.calls.size <= 2
    and Lists.first.calls.size <= wheel_count + 1
}
