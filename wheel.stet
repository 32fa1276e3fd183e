// A hierarchical timing wheel, for games and simulations in which very many things are waiting.
//
// Each timer holds an event of your own type, which you get back on the timer's due tick. All the
// memory is allocated when the wheel is made.

pub module

import ./slot_set { SlotSet }
import ./slots { Slot, first_list, is_finest, lane_count, list_count, list_for, slot_for, start_of }

// A reading of the wheel's clock. You decide how long a tick is.
pub type Tick = slots.Tick

// Records are linked by 32-bit indexes, and the last index stands for the end of a list.
pub type Capacity = Int where 0 <= it <= 0xffff_ffff

const no_record: u32 = 0xffff_ffff

// Names one timer. Once that has fired or been cancelled, the handle finds nothing, for good.
// Nothing ties a handle to its wheel, so use it only with the one that it came from.
pub type Handle { index: u32, serial: Int }

Handle is Equal

// Why a timer wasn't scheduled.
pub type Refusal = full | in_the_past | beyond_last_tick

Refusal is Shown {
  fn text(self) -> Text {
    match self {
      :full => "the timing wheel is at its capacity"
      :in_the_past => "the timer's due tick has already passed"
      :beyond_last_tick => "the timer's due tick is too large for an Int"
    }
  }
}

// A record with an event is a waiting timer, and is in a list of `slot_for(due, now)`. One with
// none is in the free list, which only uses `next`.
type Record<T: Owned> { due: Tick, serial: Int, next: u32, previous: u32, event: T? }

pub type Wheel<T: Owned> {
  pub readonly now: Tick,
  // The number of timers that are waiting.
  pub readonly size: Size,
  records: List<Record<T>>,
  first_free: u32,
  // Each timer gets the next serial number. A 32-bit count in each record would be smaller, but a
  // busy record could use one up in a minute. This lasts for 292 years at a timer every nanosecond.
  last_serial: Int,
  // The first record of each list.
  heads: List<u32>,
  // This has every slot that holds a timer. A slot that's been emptied stays in it until the clock
  // gets there, so that removing a timer needn't look at the rest of its slot.
  used_slots: SlotSet,
}

// Makes a wheel with room for `capacity` timers, whose clock reads `now`.
pub fn Wheel.new(capacity: Capacity, now: Tick = 0) -> Wheel<T> {
  records = List.filled_by(capacity, index => {
    next = if index + 1 < capacity { u32(index + 1) } else { no_record }
    Record<T> { due: 0, serial: 0, next, previous: no_record, event: none }
  })

  Wheel {
    now,
    size: 0,
    records,
    first_free: if capacity > 0 { 0 } else { no_record },
    last_serial: 0,
    heads: List.filled(list_count, no_record),
    used_slots: SlotSet.new(),
  }
}

pub fn Wheel.capacity(self) -> Size { @records.size }

pub fn Wheel.is_full(self) -> Bool { @first_free == no_record }

// Schedules an event for the tick `due`, which may be the current one.
pub fn Wheel.schedule_at(edit self, due: Int, take event: T) -> ignorable Handle fails Refusal {
  claim never allocates
  claim terminates
  claim if due < old @now {
    fails :in_the_past
  } else if (old self).is_full() {
    fails :full
  } else {
    succeeds
  }

  claim if fails { identical(self, old self) }
  claim if succeeds {
    @due_tick(result) == due and @size == old @size + 1 and @now == old @now
  }

  claim if succeeds { not (old self).has_issued(result) and @has_issued(result) }
  claim @last_serial >= old @last_serial
  claim every handle: Handle {
    if (old self).has_ended(handle) { @has_ended(handle) }
  }

  if due < @now { fail :in_the_past }
  if @is_full() { fail :full }

  @last_serial += 1
  index = @first_free
  edit record = @records[index]
  @first_free = record.next
  record.due = due
  record.serial = @last_serial
  record.event = event
  @size += 1
  @link(index)
  Handle { index, serial: @last_serial }
}

// Schedules an event for `delay` ticks from now.
pub fn Wheel.schedule_after(edit self, delay: Int, take event: T) -> ignorable Handle
    fails Refusal {
  claim never allocates
  claim terminates
  claim if fails { identical(self, old self) } else { @due_tick(result) == @now + delay }
  claim every handle: Handle {
    if (old self).has_ended(handle) { @has_ended(handle) }
  }

  due = @now.checked_add(delay) else fail :beyond_last_tick
  @schedule_at(due, event)
}

// Returns the tick that a timer is due on, or none if it has fired or been cancelled.
pub fn Wheel.due_tick(self, handle: Handle) -> Tick? {
  record = try @records.get(handle.index)
  if record.serial == handle.serial and record.event is not none { record.due } else { none }
}

// Cancels a timer and returns its event, or returns none if it has fired or been cancelled.
pub fn Wheel.cancel(edit self, handle: Handle) -> ignorable T? {
  claim never allocates
  claim terminates
  claim (result is none) == ((old self).due_tick(handle) is none)
  claim if result is none { identical(self, old self) }
  claim identical(result, (old self).event_of(handle))
  claim @due_tick(handle) is none and @last_serial == old @last_serial
  claim every other: Handle {
    other == handle or @due_tick(other) == (old self).due_tick(other)
  }

  if @due_tick(handle) is none { none } else { @remove(handle.index) }
}

// Moves the clock to `until`, and calls `fire` with each event that comes due on the way. It's lent
// the wheel, whose clock reads the event's due tick, and may schedule and cancel timers. If it
// fails, the clock stops at that tick and the other timers go on waiting.
pub fn Wheel.advance_to<T: Owned, E>(edit self, until: Int, fire: fn(edit Wheel<T>, take T) fails E)
    fails E {
  while @fire_next(until) is some(event) { fire(edit self, event) }
}

// Fires the earliest timer that's due by `until`: moves the clock to its due tick, and returns its
// event. If there's none, it moves the clock to `until` and returns none. The clock never goes
// back.
pub fn Wheel.fire_next(edit self, until: Int) -> T? {
  claim never allocates
  claim @last_serial == old @last_serial
  claim if result is none { @now == max(old @now, until) } else { @now <= until }

  // A timer only stops waiting by firing.
  claim every handle: Handle {
    @due_tick(handle) == (old self).due_tick(handle)
      or (@due_tick(handle) is none and identical(result, (old self).event_of(handle)))
  }

  if until < @now { return none }

  while @used_slots.first() is some(slot) {
    start = start_of(slot, @now)
    if start > until { break }
    @now = start

    if not is_finest(slot) {
      @cascade(slot)
    } else if @heads[first_list(slot)] != no_record {
      return @remove(@heads[first_list(slot)])
    }

    @used_slots.remove(slot)
  }

  @now = until
  none
}

// Moves the timers of a coarse slot that the clock has just reached into finer wheels.
fn Wheel.cascade(edit self, slot: Slot) {
  var cursors = [no_record; lane_count]
  for lane, edit cursor in cursors {
    cursor = replace(edit @heads[first_list(slot) + lane], no_record)
  }

  // Each lane's next record is fetched from memory while the other lanes take their turns.
  while cursors.any(cursor => cursor != no_record) {
    for edit cursor in cursors {
      if cursor == no_record { continue }
      index = replace(edit cursor, @records[cursor].next)
      @records.prefetch(cursor)
      @link(index)
    }
  }
}

// Puts a timer at the front of the list that it belongs in.
fn Wheel.link(edit self, index: u32) {
  edit record = @records[index]
  slot = slot_for(record.due, @now)
  next = replace(edit @heads[list_for(slot, index)], index)
  record.next = next
  record.previous = no_record
  if next != no_record { @records[next].previous = index } else { @used_slots.add(slot) }
}

// Takes a timer out of its list, frees its record and returns its event.
fn Wheel.remove(edit self, index: u32) -> T {
  edit record = @records[index]
  event = record.event.take() else panic("only a waiting timer is removed")
  (due, previous, next) = (record.due, record.previous, record.next)
  record.next = replace(edit @first_free, index)
  @size -= 1

  if next != no_record { @records[next].previous = previous }
  if previous != no_record {
    @records[previous].next = next
  } else {
    @heads[list_for(slot_for(due, @now), index)] = next
  }

  event
}

// Whether a handle's serial number has been used, so that no later timer can have it.
pub spec fn Wheel.has_issued(self, handle: Handle) -> Bool { handle.serial <= @last_serial }

// Whether a handle's timer has fired or been cancelled.
pub spec fn Wheel.has_ended(self, handle: Handle) -> Bool {
  @has_issued(handle) and @due_tick(handle) is none
}

// The event that a handle's timer holds, if it's still waiting.
spec fn Wheel.event_of(self, handle: Handle) -> T? {
  if @due_tick(handle) is none { none } else { @records[handle.index].event }
}
