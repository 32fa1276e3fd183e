// The one array of records, and the doubly linked lists that run through it.
//
// A record is free, or in one of the slots' lists, or on its way from one list to another.

import ./record { Generation, Record, no_record }
import ./slots { ListNumber, Tick, list_count }

// The two records on either side of a timer that was cancelled.
type Gap { previous: u32 = no_record, next: u32 = no_record }

pub type Lists<T: Owned> {
  pub readonly records: List<Record<T>>,
  pub readonly first_free: u32,
  // The first record of each list.
  heads: Box<[u32; list_count]>,
  // The last cancel's neighbors are seldom in the cache, and writing to them would hold up every
  // later write. So they're fetched, and only joined before the links are next followed.
  gap: Gap,
}

// Makes empty lists, and free records whose indexes go up to `last_index`.
pub fn Lists.new(last_index: u32) -> Lists<T> {
  records = List.filled_by(Int(last_index) + 1, index => {
    Record<T>.free(next: if index < last_index { u32(index + 1) } else { no_record })
  })

  Lists {
    records,
    first_free: if last_index > 0 { 1 } else { no_record },
    heads: Box.of([no_record; list_count]),
    gap: Gap {},
  }
}

pub fn Lists.first(self, list: ListNumber) -> u32 { @heads[list] }

// Puts an event in a free record, and returns that.
pub inline fn Lists.acquire(edit self, take event: T) -> u32 {
  index = @first_free
  edit record = @records[index]
  @first_free = record.links.next()
  record.event = event
  index
}

// Frees a record that has left its list, and returns its event.
pub inline fn Lists.release(edit self, index: u32) -> T {
  edit record = @records[index]
  event = record.event.take() else panic("only a waiting timer is released")
  record.links.set_next(replace(edit @first_free, index))
  event
}

pub inline fn Lists.stamp(
  edit self,
  index: u32,
  due: Tick,
  is_distant: Bool,
  generation: Generation,
) {
  @records[index].stamp.set(due, is_distant, generation)
}

// Puts a record at the front of a list.
pub inline fn Lists.push(edit self, list: ListNumber, index: u32) {
  next = replace(edit @heads[list], index)
  @records[index].links.put_before(next)
  @records[next].links.set_previous(index)
}

// Takes the first record out of a list that's being drained, and fetches the next.
pub inline fn Lists.pop(edit self, list: ListNumber) -> u32 {
  // The next record isn't in the cache yet, so it's left with a `previous` that's out of date.
  index = @heads[list]
  next = @records[index].links.next()
  @heads[list] = next
  @records.prefetch(next)
  index
}

// Takes the first record out of any list.
pub inline fn Lists.remove_first(edit self, list: ListNumber) {
  next = @records[@heads[list]].links.next()
  @heads[list] = next
  @records[next].links.set_previous(no_record)
}

// Takes a record that isn't first out of its list, and leaves a gap there.
pub inline fn Lists.open_gap(edit self, index: u32) {
  record = @records[index]
  gap = Gap { previous: record.links.previous(), next: record.links.next() }
  @records.prefetch(gap.previous)
  @records.prefetch(gap.next)
  @gap = gap
}

pub inline fn Lists.close_gap(edit self) {
  gap = replace(edit @gap, Gap {})
  @records[gap.previous].links.set_next(gap.next)
  @records[gap.next].links.set_previous(gap.previous)
}
