// A hierarchical timing wheel, for games and simulations in which very many things are waiting.
//
// Each timer holds an event of your own type, which you get back on the timer's due tick. All the
// memory is allocated when the wheel is made.

pub module

import bytes { Anywhere, Bytes }
import ./calendar { Calendar, SavedCalendar, SavedTimer, has_read_few_links, look_at_timer }
import ./envelope
import ./record { Generation, Record, worn_out }
import ./serials { SavedSerials, Serial, Serials }
import ./slots { short_delay }

part wheel_saving

// A reading of the wheel's clock. You decide how long a tick is.
pub type Tick = slots.Tick

// Records are linked by 32-bit indexes, and index 0 stands for the end of a list.
pub type Capacity = Int where 0 <= it <= 0xffff_ffff

// Names one timer. Once that has fired or been cancelled, the handle finds nothing, for good.
// Nothing ties a handle to its wheel, so use it only with the one that it came from.
pub type Handle { code: Code }

// A handle's Form, packed into a number. Games save these, so their meaning can't change.
type Code = Int where it < worn_out << 32

// The two ways in which a handle names its timer. Most give the record's index and generation. Once
// a record is worn out its generation stops changing, so its timers get serial numbers instead.
type Form = by_generation(u32, Unworn) | by_serial(Serial)

type Unworn = Generation where it < worn_out

Handle is Equal

// Every format writes a handle as its number.
pub Handle is StandIn {
  fn stand_in(self) -> Int { @to_int() }
  fn from_stand_in(take number: Int) -> Handle? { Handle.from_int(number) }
}

// Returns a whole number that stands for the handle. It may be negative, and may need all 64 bits.
pub fn Handle.to_int(self) -> Int {
  claim Handle.from_int(result) == self

  @code
}

// Returns the handle that a number stands for, or none if no handle could have that number.
pub fn Handle.from_int(number: Int) -> Handle? {
  claim never panics

  Handle { code: try Code.of(number) }
}

// A code has the index in its low 32 bits and the generation above them, or else it's a serial
// number with its bits flipped, which makes it negative.
inline fn Handle.of(form: Form) -> Handle {
  claim result.form() == form

  match form {
    :by_generation(index, generation) => Handle { code: (generation << 32) | Int(index) }
    :by_serial(serial) => Handle { code: ~serial }
  }
}

inline fn Handle.form(self) -> Form {
  if @code < 0 { :by_serial(~@code) } else { :by_generation(u32.wrap(@code), @code >> 32) }
}

// Why a timer wasn't scheduled.
pub type Refusal = full | in_the_past | beyond_last_tick

Refusal is Shown {
  fn text(self) -> Text {
    match self {
      :full => "the timing wheel is at its capacity"
      :in_the_past => "the timer's due tick has already passed"
      :beyond_last_tick => "the timer's due tick is too large for an Int"
    }
  }
}

pub type Wheel<T: Owned> {
  pub readonly now: Tick,
  // The number of timers that are waiting.
  pub readonly size: Size,
  calendar: Calendar<T>,
  serials: Serials,
}
  // The lists are sound, and each timer waits where the clock will find it on its due tick.
  claim @calendar.is_ready(@now)
  claim @size + @calendar.lists.free_count() == @capacity()
  // A timer in a record that's worn out has a serial number for its handle.
  claim every index: u32 {
    if @calendar.is_waiting(index) and @records()[index].stamp.generation() == worn_out {
      @serials.is_numbered(index)
    }
  }
  claim every pub method except [advance_to] { @capacity() == (old self).capacity() }

// Makes a wheel with room for `capacity` timers, whose clock reads `now`.
pub fn Wheel.new(capacity: Capacity, now: Tick = 0) -> Wheel<T> {
  claim result.now == now and result.size == 0 and result.capacity() == capacity
  claim every handle: Handle { result.due_tick(handle) is none }

  // Zeros that are allocated first are the likeliest to get fresh pages, which cost nothing yet.
  serials = Serials.new(u32(capacity))
  Wheel { now, size: 0, calendar: Calendar.new(u32(capacity), now), serials }
}

pub fn Wheel.capacity(self) -> Size { @records().size - 1 }

pub fn Wheel.is_full(self) -> Bool {
  claim result == (@size == @capacity())

  @calendar.lists.is_full()
}

// Schedules an event for the tick `due`, which may be the current one.
pub fn Wheel.schedule_at(edit self, due: Int, take event: T) -> ignorable Handle fails Refusal {
  claim never allocates
  claim never panics except [Serials.issue]
  claim terminates
  claim has_read_few_links()
  claim if due < old @now {
    fails :in_the_past
  } else if (old self).is_full() {
    fails :full
  } else {
    succeeds
  }

  claim if fails { identical(self, old self) }
  claim if succeeds { @has_added(old self, result, due, event) }
  claim every handle: Handle {
    if (old self).has_ended(handle) { @has_ended(handle) }
  }

  if due < @now { fail :in_the_past }
  if @is_full() { fail :full }

  // The second branch would be right for any timer, and the first is only there for speed. Each has
  // its own copy of `add_timer`, and the compiler leaves the tests for coarse wheels, distant ticks
  // and worn-out records out of the first. That saves bench/farm.stet 4% of its instructions.
  generation = @next_generation()
  if due - @now < short_delay and generation < worn_out {
    @add_timer(due, generation, event)
  } else {
    @add_timer(due, min(generation, worn_out), event)
  }
}

// Puts a timer in the first free record, counts it, and returns its handle.
inline fn Wheel.add_timer(edit self, due: Tick, generation: Generation, take event: T) -> Handle {
  proved require due >= @now, not @is_full(), generation == min(@next_generation(), worn_out)
  claim @has_added(old self, result, due, event)

  index = @calendar.add(@now, due, generation, event)
  @size += 1

  if generation < worn_out {
    Handle.of(:by_generation(index, generation))
  } else {
    Handle.of(:by_serial(@serials.issue(index)))
  }
}

// Returns the generation after that of the record which the next timer will have.
fn Wheel.next_generation(self) -> Int {
  @records()[@calendar.lists.first_free].stamp.generation() + 1
}

fn Wheel.records(self) -> [Record<T>] { @calendar.lists.records }

// Schedules an event for `delay` ticks from now.
pub fn Wheel.schedule_after(edit self, delay: Int, take event: T) -> ignorable Handle
    fails Refusal {
  claim never allocates
  claim never panics except [Serials.issue]
  claim terminates
  claim has_read_few_links()
  claim if delay < 0 {
    fails :in_the_past
  } else if old @now + delay > Int.max_value() {
    fails :beyond_last_tick
  } else if (old self).is_full() {
    fails :full
  } else {
    succeeds
  }

  claim if fails { identical(self, old self) }
  claim if succeeds { @has_added(old self, result, @now + delay, event) }
  claim every handle: Handle {
    if (old self).has_ended(handle) { @has_ended(handle) }
  }

  due = @now.checked_add(delay) else fail :beyond_last_tick
  @schedule_at(due, event)
}

// Returns the tick that a timer is due on, or none if it has fired or been cancelled.
pub fn Wheel.due_tick(self, handle: Handle) -> Tick? {
  claim never panics
  claim if @find(handle) is some(index) { result == @calendar.dues[index] } else { result is none }

  // The clock never passes a timer that's waiting.
  claim if result is some(due) { due >= @now }

  index = try @find(handle)
  proof look_at_timer(@calendar, index, @now)  // Its stamp still stands for its due tick.
  @calendar.due_of(index, @now)
}

// Returns the record of a handle's timer, if it's still waiting.
inline fn Wheel.find(self, handle: Handle) -> u32? {
  (index, generation) = match handle.form() {
    :by_generation(index, generation) => (index, generation)
    :by_serial(serial) => (try @serials.holder(serial), worn_out)
  }

  record = try @records().get(index)
  if record.stamp.generation() == generation and record.event is not none { index } else { none }
}

// Cancels a timer and returns its event, or returns none if it has fired or been cancelled.
pub fn Wheel.cancel(edit self, handle: Handle) -> ignorable T? {
  claim never allocates
  claim never panics
  claim terminates
  claim has_read_few_links()
  claim (result is none) == ((old self).due_tick(handle) is none)
  claim if result is none { identical(self, old self) }
  claim identical(result, (old self).event_of(handle))
  claim @due_tick(handle) is none
  claim @size == old @size - Int(result is not none) and @now == old @now
  claim every other: Handle { @has_issued(other) == (old self).has_issued(other) }
  claim every other: Handle {
    if (old self).has_ended(other) { @has_ended(other) }
  }

  claim @keeps_all_but(old self, handle)

  index = try @find(handle)
  @size -= 1
  @calendar.remove(index, @now)
}

// Moves the clock to `until`, and calls `fire` with each event that comes due on the way. It's lent
// the wheel, whose clock reads the event's due tick, and may schedule and cancel timers. If it
// fails, the clock stops at that tick and the other timers go on waiting.
pub fn Wheel.advance_to<T: Owned, E>(edit self, until: Int, fire: fn(edit Wheel<T>, take T) fails E)
    fails E {
  claim if succeeds { @now >= until and @has_nothing_due_by(until) }

  while @fire_next(until) is some(event) { fire(edit self, event) }
}

// Fires the earliest timer that's due by `until`: moves the clock to its due tick, and returns its
// event. If there's none, it moves the clock to `until` and returns none. The clock never goes
// back.
pub fn Wheel.fire_next(edit self, until: Int) -> T? {
  claim never allocates
  claim never panics
  claim terminates
  claim every handle: Handle { @has_issued(handle) == (old self).has_issued(handle) }
  claim if result is none { @now == max(old @now, until) } else { old @now <= @now <= until }
  claim @size == old @size - Int(result is not none)

  // A timer only stops waiting by firing.
  claim every handle: Handle {
    @due_tick(handle) == (old self).due_tick(handle)
      or (@due_tick(handle) is none and identical(result, (old self).event_of(handle)))
  }

  // The event is that of one timer, which was due on this very tick and has now stopped waiting.
  claim if result is some(event) {
    any fired: Handle { @has_fired(old self, fired, event) }
  }

  // It only returns none when nothing is due, and then every timer goes on waiting.
  claim if result is none {
    @has_nothing_due_by(until) and every handle: Handle { @keeps(old self, handle) }
  }

  if until < @now { return none }
  event = try @calendar.fire_next(edit @now, until)
  @size -= 1

  spec index = @calendar.last_fired()
  spec fired = (old self).handle_of(index)
  prove (old self).find(fired) == index
  prove every other: Handle {
    if (old self).find(other) == index { other == fired }
  }

  event
}

// A timer that's waiting. Its event is borrowed from the wheel.
pub data Timer<T: Owned> { handle: Handle, due: Tick, event: read T }

// The timers that a listing has yet to show, which are those from the record `start` on.
pub type Listing<T: Owned> { wheel: read Wheel<T>, start: Size }

// Lists each waiting timer once, in no particular order, as in `for timer in timers.waiting()`.
pub fn Wheel.waiting(self) -> Listing<T> {
  claim never allocates
  claim identical(result.wheel, self)
  claim every handle: Handle { result.will_show(handle) == (@due_tick(handle) is not none) }

  Listing { wheel: self, start: 0 }
}

pub Listing<T: Owned> is Iterator {
  fn next(edit self) -> Timer<T>? {
    claim never allocates
    claim never panics
    claim terminates
    claim identical(@wheel, old @wheel)
    claim if result is some(timer) {
      (old self).will_show(timer.handle)
        and @wheel.due_tick(timer.handle) == timer.due
        and identical(@wheel.event_of(timer.handle), some(timer.event))
        and every other: Handle {
          @will_show(other) == (other != timer.handle and (old self).will_show(other))
        }
    } else {
      every handle: Handle { not (old self).will_show(handle) }
    }

    for index in @start..@wheel.records().size {
      if @wheel.timer_at(u32(index)) is some(timer) {
        @start = index + 1
        return timer
      }
    }

    none
  }
}

pub spec fn Listing.will_show(self, handle: Handle) -> Bool {
  @wheel.find(handle) is some(index) and index >= @start
}

// Returns a record's timer, or none if the record is free.
fn Wheel.timer_at(self, index: u32) -> Timer<T>? {
  require index < @records().size
  claim never panics
  claim (result is not none) == @calendar.is_waiting(index)
  claim if result is some(timer) {
    @due_tick(timer.handle) == timer.due
      and identical(@event_of(timer.handle), some(timer.event))
      and every handle: Handle { (@find(handle) == index) == (handle == timer.handle) }
  }

  some(event) = @records()[index].event else return none
  proof look_at_timer(@calendar, index, @now)  // Its stamp still stands for its due tick.
  Timer { handle: @handle_of(index), due: @calendar.due_of(index, @now), event }
}

// Returns the handle of a waiting timer.
fn Wheel.handle_of(self, index: u32) -> Handle {
  require index < @records().size

  generation = @records()[index].stamp.generation()
  if generation < worn_out {
    Handle.of(:by_generation(index, generation))
  } else {
    Handle.of(:by_serial(@serials.latest_of(index)))
  }
}

// Whether a handle has been used, so that no later timer can have it.
pub spec fn Wheel.has_issued(self, handle: Handle) -> Bool {
  match handle.form() {
    :by_generation(index, generation) => {
      @records().get(index) is some(record) and generation <= record.stamp.generation()
    }
    :by_serial(serial) => @serials.has_issued(serial)
  }
}

// Whether a handle's timer has fired or been cancelled.
pub spec fn Wheel.has_ended(self, handle: Handle) -> Bool {
  @has_issued(handle) and @find(handle) is none
}

// The event that a handle's timer holds, if it's still waiting.
pub spec fn Wheel.event_of(self, handle: Handle) -> T? { @records()[try @find(handle)].event }

// Whether a handle finds what it did before: the same event, due on the same tick, or else nothing.
pub spec fn Wheel.keeps(self, before: Wheel<T>, handle: Handle) -> Bool {
  @due_tick(handle) == before.due_tick(handle)
    and identical(@event_of(handle), before.event_of(handle))
}

pub spec fn Wheel.keeps_all_but(self, before: Wheel<T>, handle: Handle) -> Bool {
  every other: Handle { other == handle or @keeps(before, other) }
}

// Whether the only change is one more timer, whose handle has never been used.
pub spec fn Wheel.has_added(self, before: Wheel<T>, handle: Handle, due: Int, event: T) -> Bool {
  @due_tick(handle) == due
    and identical(@event_of(handle), some(event))
    and @keeps_all_but(before, handle)
    and @size == before.size + 1
    and @now == before.now
    and not before.has_issued(handle)
    and @has_issued(handle)
    and every other: Handle {
      if before.has_issued(other) { @has_issued(other) }
    }
}

// Whether one timer has gone, which held `event` and was due on the tick that the clock now reads.
pub spec fn Wheel.has_fired(self, before: Wheel<T>, handle: Handle, event: T) -> Bool {
  before.due_tick(handle) == @now
    and identical(before.event_of(handle), some(event))
    and @has_ended(handle)
    and @keeps_all_but(before, handle)
}

pub spec fn Wheel.has_nothing_due_by(self, tick: Int) -> Bool {
  every handle: Handle {
    if @due_tick(handle) is some(due) { due > tick }
  }
}
