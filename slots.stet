// Says which slot of which wheel a timer waits in.
//
// A tick is read as a number of several digits, with one wheel for each digit and one slot for each
// value of that digit. A timer's delay picks its wheel, which is the finest one that reaches that
// far, and its due tick picks the slot. So the wheels turn with the clock: a slot that the clock
// has left stands for the same digit in the next turn. There are enough wheels for every tick, so
// no deadline is too distant.

pub const digit_bits = 10
pub const slots_per_wheel = 1 << digit_bits

const tick_bits = 63
pub const wheel_count = (tick_bits + digit_bits - 1) / digit_bits

// The coarsest wheel only has the slots for the bits that are left over.
pub const slot_count = (wheel_count - 1) * slots_per_wheel + (1 << (tick_bits % digit_bits))

pub type Tick = Int where it >= 0
pub type Digit = Int where 0 <= it < slots_per_wheel

// The number of a wheel. The finest is 0, and each of its slots stands for one tick.
pub type Level = Int where 0 <= it < wheel_count

// Slots are numbered through all the wheels, starting with the finest.
pub type Slot = Int where 0 <= it < slot_count

pub fn digit_of(tick: Tick, level: Level) -> Digit {
  (tick >> (level * digit_bits)) & (slots_per_wheel - 1)
}

// Returns the finest wheel that reaches `delay` ticks ahead.
pub fn level_for(delay: Tick) -> Level { (u64(delay | 1).bit_width() - 1) / digit_bits }

// Returns the slot of a wheel that a tick falls in.
pub fn slot_at(tick: Tick, level: Level) -> Slot { level * slots_per_wheel + digit_of(tick, level) }

// Delays below this are in the two finest wheels.
pub const short_delay = slots_per_wheel * slots_per_wheel

// Returns the slot for a timer that's due at `due`, which is `delay` ticks from now.
pub inline fn slot_for(due: Tick, delay: Tick) -> Slot {
  claim result == slot_at(due, level_for(delay))

  if delay >= short_delay { return slot_at(due, level_for(delay)) }

  // Both are worked out so that the choice needs no branch, which would be hard to predict.
  (fine, coarse) = (slot_at(due, 0), slot_at(due, 1))
  if delay < slots_per_wheel { fine } else { coarse }
}

// Returns how far a wheel's upcoming slot, which the clock gets to first, is from the clock's own.
// In the finest wheel it's that very slot, since a timer can be due now. In a coarse wheel the
// clock's slot has already cascaded, so it's the next, and what's in the clock's is a turn away.
pub fn steps_to_upcoming(level: Level) -> Size { min(level, 1) }

pub fn upcoming_digit(now: Tick, level: Level) -> Digit {
  (digit_of(now, level) + steps_to_upcoming(level)) % slots_per_wheel
}

// Whether a timer may wait in a slot, because the clock next gets there in the turn that it's due
// in. That can be true in several wheels, since a timer stays where it is as its delay shrinks.
pub fn may_wait_in(slot: Slot, due: Tick, now: Tick) -> Bool {
  level = slot / slots_per_wheel
  steps = (due >> (level * digit_bits)) - (now >> (level * digit_bits))
  slot == slot_at(due, level) and 0 <= steps - steps_to_upcoming(level) < slots_per_wheel
}

// Returns the first tick of the slot that's `steps` slots after the clock's, in one wheel.
pub fn start_of(level: Level, now: Tick, steps: Size) -> Tick {
  shift = level * digit_bits
  ((now >> shift) + steps) << shift
}

// A tick's timers leave their slot together, and fire as one round. Any that are added to the tick
// meanwhile wait in the slot for the next round, so they can't hold these up.
pub const this_round = slot_count

// A slot, or the round that's firing.
pub type Place = Int where 0 <= it <= this_round

// Following one list through a large array waits for memory at every record. So a place has several
// lists, its lanes, which are followed side by side.
const lane_bits = 3
pub const lane_count = 1 << lane_bits
pub const list_count = (this_round + 1) * lane_count

pub type Lane = Int where 0 <= it < lane_count
pub type ListNumber = Int where 0 <= it < list_count

// Returns the lane that the record at `index` goes in. The index is hashed, so that the lanes stay
// even if, say, every fourth record is a hen's.
pub fn lane_for(index: u32) -> Lane { Int((index *% 0x9e37_79b9) >> (32 - lane_bits)) }

pub fn list_at(place: Place, lane: Lane) -> ListNumber { place * lane_count + lane }

// The rest of this file is only for proofs, which say when the clock gets to a slot by `arrival`.

// Returns the first tick of the slot that a tick falls in.
pub spec fn rounded_down(tick: Int, level: Level) -> Int {
  opaque
  (tick >> (level * digit_bits)) << (level * digit_bits)
}

// Returns the first tick, at or after `from`, at which a slot starts.
spec fn next_start(slot: Slot, from: Int) -> Int {
  shift = slot / slots_per_wheel * digit_bits
  count = (from + (1 << shift) - 1) >> shift
  (count + (slot - count).floor_mod(slots_per_wheel)) << shift
}

// When the clock moves, the coarse wheels cascade in turn. Those from `pending` up have yet to, so
// it's `wheel_count` at all other times. Once a wheel has, its slots can't start until a later
// tick.
pub spec fn earliest_start(slot: Slot, now: Tick, pending: Int) -> Int {
  if 0 < slot / slots_per_wheel < pending { now + 1 } else { now }
}

// Returns the tick at which the clock next gets to a slot.
pub spec fn arrival(slot: Slot, now: Tick, pending: Int) -> Int {
  opaque

  claim result >= earliest_start(slot, now, pending) by { cases slot / slots_per_wheel }

  next_start(slot, earliest_start(slot, now, pending))
}

// A slot comes due at the same tick until the clock reaches it.
pub proof fn arrival_stays(slot: Slot, now: Tick, pending: Int, later: Tick, later_pending: Int) {
  spec from = earliest_start(slot, later, later_pending)

  require earliest_start(slot, now, pending) <= from <= arrival(slot, now, pending)

  claim arrival(slot, later, later_pending) == arrival(slot, now, pending)
}

// A slot that comes due on the current tick is the clock's own, and starts there.
pub proof fn arrives_now(slot: Slot, now: Tick, pending: Int) {
  spec level = slot / slots_per_wheel

  claim (arrival(slot, now, pending) == now)
    == (slot == slot_at(now, level) and rounded_down(now, level) == now and not 0 < level < pending)
}

// The clock next gets to a timer's slot in the turn that the timer is due in.
pub proof fn arrives_in_time(due: Tick, now: Tick, pending: Int) {
  require now <= due, level_for(due - now) < pending

  spec level = level_for(due - now)
  spec start = arrival(slot_at(due, level), now, pending)

  claim start == rounded_down(due, level) by { level_reaches(due - now) }

  // The slot never comes due after the timer does. In the finest wheel they're due together.
  claim now <= start <= due
  claim if level == 0 { start == due }

  // A cascade moves the timer to a finer wheel, so no timer cascades more than six times.
  claim if level > 0 { level_for(due - start) < level }

  is_due_within(due, level)
}

// The test that loading makes of a timer's slot is just the rule that every wheel keeps.
pub proof fn waits_in_time(slot: Slot, due: Tick, now: Tick) {
  spec level = slot / slots_per_wheel

  claim may_wait_in(slot, due, now)
    == (slot == slot_at(due, level) and arrival(slot, now, wheel_count) == rounded_down(due, level))
}

proof fn level_reaches(delay: Tick) {
  spec level = level_for(delay)

  claim delay < 1 << ((level + 1) * digit_bits)
  claim level == 0 or delay >= 1 << (level * digit_bits)
}

// A timer is due within its slot, so from the slot's start, a finer wheel reaches it.
pub proof fn is_due_within(due: Tick, level: Level) {
  spec start = rounded_down(due, level)

  claim 0 <= start <= due
  claim if level == 0 { start == due } else { level_for(due - start) < level }
}

// A tick starts a slot of some wheel just when its finer digits are all 0.
pub proof fn starts_a_slot(tick: Tick, level: Level) {
  claim if level == 0
      or (rounded_down(tick, level - 1) == tick and digit_of(tick, level - 1) == 0) {
    rounded_down(tick, level) == tick
  }

  claim every finer in 0..level {
    if rounded_down(tick, level) == tick { digit_of(tick, finer) == 0 }
  }
}

// The clock gets to a wheel's slots in order, starting with its upcoming digit.
pub proof fn arrives_in_order(slot: Slot, now: Tick) {
  spec level = slot / slots_per_wheel
  spec shift = level * digit_bits
  spec steps = (slot % slots_per_wheel - upcoming_digit(now, level)).floor_mod(slots_per_wheel)

  claim arrival(slot, now, wheel_count)
      == ((now >> shift) + steps + steps_to_upcoming(level)) << shift by {
    cases level
  }
}

// No slot of a coarse wheel, or of a coarser one, starts while the clock stays in its slot there.
pub proof fn arrives_later(slot: Slot, level: Level, now: Tick, tick: Tick) {
  require 0 < level <= slot / slots_per_wheel, (tick ^ now) >> (level * digit_bits) == 0

  claim tick < arrival(slot, now, wheel_count)

  prove tick >> (level * digit_bits) == now >> (level * digit_bits)
  prove tick < arrival(slot, now, wheel_count) by { arrives_in_order(slot, now) }
}
