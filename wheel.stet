// A hierarchical timing wheel, for games and simulations in which very many things are waiting.
//
// Each timer holds an event of your own type, which you get back on the timer's due tick. All the
// memory is allocated when the wheel is made.

pub module

import ./lists { Lists }
import ./record { Generation, distant_delay, no_record, worn_out }
import ./serials { Serials }
import ./slots {
  Level, Slot, digit_of, lane_count, lane_for, list_at, short_delay, slot_at, slot_for, wheel_count,
}
import ./stops { Stops }

// A reading of the wheel's clock. You decide how long a tick is.
pub type Tick = slots.Tick

// Records are linked by 32-bit indexes, and index 0 stands for the end of a list.
pub type Capacity = Int where 0 <= it <= 0xffff_ffff

// Names one timer. Once that has fired or been cancelled, the handle finds nothing, for good.
// Nothing ties a handle to its wheel, so use it only with the one that it came from.
pub type Handle {
  // This has the record's index in its low 32 bits, and its generation above them. If it's
  // negative, the record is worn out, and it's a serial number with its bits flipped.
  code: Int where it < worn_out << 32,
}

Handle is Equal

fn Handle.of(index: u32, generation: Generation) -> Handle {
  Handle { code: (generation << 32) | Int(index) }
}

// Why a timer wasn't scheduled.
pub type Refusal = full | in_the_past | beyond_last_tick

Refusal is Shown {
  fn text(self) -> Text {
    match self {
      :full => "the timing wheel is at its capacity"
      :in_the_past => "the timer's due tick has already passed"
      :beyond_last_tick => "the timer's due tick is too large for an Int"
    }
  }
}

pub type Wheel<T: Owned> {
  pub readonly now: Tick,
  // The number of timers that are waiting.
  pub readonly size: Size,
  lists: Lists<T>,
  // The due tick of each record whose stamp says that it's distant.
  distant_dues: List<Tick>,
  serials: Serials,
  stops: Stops,
  // The lanes of the current tick fire a timer each in turn, so each has time to fetch its next
  // record. This has a bit for each lane that's left in this round, and above those, for the next.
  turns: u64,
}
  claim @distant_dues.size == @lists.records.size

// Makes a wheel with room for `capacity` timers, whose clock reads `now`.
pub fn Wheel.new(capacity: Capacity, now: Tick = 0) -> Wheel<T> {
  // Zeros that are allocated first are the likeliest to get fresh pages, which cost nothing yet.
  serials = Serials.new(u32(capacity))
  distant_dues: List<Tick> = List.filled(capacity + 1, 0)
  lists = Lists<T>.new(u32(capacity))
  Wheel { now, size: 0, lists, distant_dues, serials, stops: Stops.new(), turns: 0 }
}

pub fn Wheel.capacity(self) -> Size { @lists.records.size - 1 }

pub fn Wheel.is_full(self) -> Bool { @lists.first_free == no_record }

// Schedules an event for the tick `due`, which may be the current one.
pub fn Wheel.schedule_at(edit self, due: Int, take event: T) -> ignorable Handle fails Refusal {
  claim never allocates
  claim terminates
  claim if due < old @now {
    fails :in_the_past
  } else if (old self).is_full() {
    fails :full
  } else {
    succeeds
  }

  claim if fails { identical(self, old self) }
  claim if succeeds {
    @due_tick(result) == due and @size == old @size + 1 and @now == old @now
  }

  claim if succeeds { not (old self).has_issued(result) and @has_issued(result) }
  claim every handle: Handle {
    if (old self).has_issued(handle) { @has_issued(handle) }
  }

  claim every handle: Handle {
    if (old self).has_ended(handle) { @has_ended(handle) }
  }

  if due < @now { fail :in_the_past }
  if @is_full() { fail :full }

  index = @lists.acquire(event)
  @size += 1

  delay = due - @now
  generation = @lists.records[index].stamp.generation() + 1
  if delay >= short_delay or generation >= worn_out { return @start_unusual(index, due) }
  @lists.stamp(index, due, false, generation)
  @link(index, slot_for(due, delay))
  Handle.of(index, generation)
}

// Finishes scheduling a timer that has a long delay, or whose record is wearing out.
fn Wheel.start_unusual(edit self, index: u32, due: Tick) -> Handle {
  delay = due - @now
  if delay >= distant_delay { @distant_dues[index] = due }
  generation = min(@lists.records[index].stamp.generation() + 1, worn_out)
  @lists.stamp(index, due, delay >= distant_delay, generation)
  @link(index, slot_for(due, delay))

  if generation < worn_out {
    Handle.of(index, generation)
  } else {
    Handle { code: ~@serials.issue(index) }
  }
}

// Schedules an event for `delay` ticks from now.
pub fn Wheel.schedule_after(edit self, delay: Int, take event: T) -> ignorable Handle
    fails Refusal {
  claim never allocates
  claim terminates
  claim if fails { identical(self, old self) } else { @due_tick(result) == @now + delay }
  claim every handle: Handle {
    if (old self).has_ended(handle) { @has_ended(handle) }
  }

  due = @now.checked_add(delay) else fail :beyond_last_tick
  @schedule_at(due, event)
}

// Returns the tick that a timer is due on, or none if it has fired or been cancelled.
pub fn Wheel.due_tick(self, handle: Handle) -> Tick? { @due_of(try @find(handle)) }

fn Wheel.due_of(self, index: u32) -> Tick {
  stamp = @lists.records[index].stamp
  if stamp.is_distant() { @distant_dues[index] } else { @now + stamp.delay(@now) }
}

// Returns the record of a handle's timer, if it's still waiting.
inline fn Wheel.find(self, handle: Handle) -> u32? {
  (index, generation) = if handle.code < 0 {
    (try @serials.holder(~handle.code), worn_out)
  } else {
    (u32.wrap(handle.code), handle.code >> 32)
  }

  record = try @lists.records.get(index)
  if record.stamp.generation() == generation and record.event is not none { index } else { none }
}

// Cancels a timer and returns its event, or returns none if it has fired or been cancelled.
pub fn Wheel.cancel(edit self, handle: Handle) -> ignorable T? {
  claim never allocates
  claim terminates
  claim (result is none) == ((old self).due_tick(handle) is none)
  claim if result is none { identical(self, old self) }
  claim identical(result, (old self).event_of(handle))
  claim @due_tick(handle) is none
  claim every other: Handle { @has_issued(other) == (old self).has_issued(other) }
  claim every other: Handle {
    if (old self).has_ended(other) { @has_ended(other) }
  }

  claim every other: Handle {
    other == handle or @due_tick(other) == (old self).due_tick(other)
  }

  index = try @find(handle)
  @unlink(index)
  @release(index)
}

// Moves the clock to `until`, and calls `fire` with each event that comes due on the way. It's lent
// the wheel, whose clock reads the event's due tick, and may schedule and cancel timers. If it
// fails, the clock stops at that tick and the other timers go on waiting.
pub fn Wheel.advance_to<T: Owned, E>(edit self, until: Int, fire: fn(edit Wheel<T>, take T) fails E)
    fails E {
  while @fire_next(until) is some(event) { fire(edit self, event) }
}

// Fires the earliest timer that's due by `until`: moves the clock to its due tick, and returns its
// event. If there's none, it moves the clock to `until` and returns none. The clock never goes
// back.
pub fn Wheel.fire_next(edit self, until: Int) -> T? {
  claim never allocates
  claim every handle: Handle { @has_issued(handle) == (old self).has_issued(handle) }
  claim if result is none { @now == max(old @now, until) } else { @now <= until }

  // A timer only stops waiting by firing.
  claim every handle: Handle {
    @find(handle) == (old self).find(handle)
      or (@find(handle) is none and identical(result, (old self).event_of(handle)))
  }

  if until < @now { return none }

  while @turns != 0 or (until >= @stops.quiet_until and @find_turns(until)) {
    turn = @turns.trailing_zeros()
    lane = turn % lane_count
    other_turns = (@turns & (@turns - 1)) >> (turn & lane_count)
    list = list_at(slot_at(@now, 0), lane)
    if @lists.first(list) == no_record {
      @turns = other_turns  // The rest of this lane was cancelled.
      continue
    }

    index = @lists.pop(list)
    @turns = other_turns | (u64(@lists.first(list) != no_record) << (lane_count + lane))
    return @release(index)
  }

  @now = until
  none
}

// Moves the clock to the next tick that has a timer to fire, and gives its lanes their turns.
// Returns false if there's none by `until`.
//
// Besides testing the lanes at once, `simd` keeps this from being inlined into a caller's loop,
// which would then run short of registers.
simd fn Wheel.find_turns(edit self, until: Tick) -> Bool {
  while @stops.find_first(@now) is some(tick) {
    if tick > until { return false }
    if tick > @now {
      @lists.close_gap()
      @now = tick
      for level in 1..wheel_count {
        if digit_of(tick, level - 1) != 0 { break }
        if @stops.has(slot_at(tick, level)) { @cascade(level) }
      }
    }

    if not @stops.has(slot_at(tick, 0)) { continue }
    @stops.remove(slot_at(tick, 0))
    var turns: u64 = 0
    for lane in 0..lane_count {
      head = @lists.first(list_at(slot_at(tick, 0), lane))
      @lists.records.prefetch(head)
      turns |= u64(head != no_record) << lane
    }

    @turns = turns
    if turns != 0 { return true }
  }

  false
}

// Moves the timers of the coarse slot that the clock has just reached into finer wheels.
fn Wheel.cascade(edit self, level: Level) {
  slot = slot_at(@now, level)

  // Each lane's next record is fetched from memory while the other lanes take their turns.
  var is_empty = false
  while not is_empty {
    is_empty = true
    for lane in 0..lane_count {
      if @lists.first(list_at(slot, lane)) == no_record { continue }
      is_empty = false
      index = @lists.pop(list_at(slot, lane))
      if level == 1 {
        @link(index, @lists.records[index].stamp.finest_digit())
      } else {
        due = @due_of(index)
        @link(index, slot_for(due, due - @now))
      }
    }
  }

  @stops.remove(slot)
}

// Puts a timer at the front of one of a slot's lists.
inline fn Wheel.link(edit self, index: u32, slot: Slot) {
  @lists.push(list_at(slot, lane_for(index)), index)
  @stops.add(slot)
}

// Takes a timer out of its list, which may leave a gap there.
inline fn Wheel.unlink(edit self, index: u32) {
  @lists.close_gap()
  record = @lists.records[index]
  may_be_due = record.stamp.delay(@now) == 0
  if record.links.previous() == no_record or may_be_due { return @unlink_at_once(index) }
  @lists.open_gap(index)
}

// Unlinks a timer that may be first in its list, or whose list is being fired.
fn Wheel.unlink_at_once(edit self, index: u32) {
  // A record doesn't say which wheel it's in, so each is tried.
  due = @due_of(index)
  for level in 0..wheel_count {
    list = list_at(slot_at(due, level), lane_for(index))
    if @lists.first(list) == index { return @lists.remove_first(list) }
  }

  @lists.open_gap(index)
  @lists.close_gap()
}

// Frees the record of a timer that has left its list, and returns its event.
inline fn Wheel.release(edit self, index: u32) -> T {
  @size -= 1
  @lists.release(index)
}

// Whether a handle has been used, so that no later timer can have it.
pub spec fn Wheel.has_issued(self, handle: Handle) -> Bool {
  if handle.code < 0 { return @serials.has_issued(~handle.code) }
  @lists.records.get(u32.wrap(handle.code)) is some(record)
    and handle.code >> 32 <= record.stamp.generation()
}

// Whether a handle's timer has fired or been cancelled.
pub spec fn Wheel.has_ended(self, handle: Handle) -> Bool {
  @has_issued(handle) and @find(handle) is none
}

// The event that a handle's timer holds, if it's still waiting.
spec fn Wheel.event_of(self, handle: Handle) -> T? { @lists.records[try @find(handle)].event }
