// Says which slot of which wheel a timer waits in.
//
// A tick is read as a number of several digits, with one wheel for each digit and one slot for each
// value of that digit. A timer waits in the wheel of the highest digit in which its due tick
// differs from the clock. There are enough wheels for every tick, so no deadline is too distant.
//
// Slots are numbered through all the wheels, starting with the finest. No timer is due before the
// clock, so a slot with a lower number always comes due sooner.

pub const digit_bits = 8
pub const slots_per_wheel = 1 << digit_bits

// A tick has 63 bits, so the coarsest wheel only has the slots for the bits that are left over.
const tick_bits = 63
const full_wheels = tick_bits / digit_bits
pub const slot_count = full_wheels * slots_per_wheel + (1 << (tick_bits % digit_bits))

pub type Tick = Int where it >= 0
pub type Slot = Int where 0 <= it < slot_count

// Returns the slot for a timer that's due at `due`, while the clock reads `now`.
pub fn slot_for(due: Tick, now: Tick) -> Slot {
  wheel = (u64((due ^ now) | 1).bit_width() - 1) / digit_bits
  digit = (due >> (wheel * digit_bits)) & (slots_per_wheel - 1)
  wheel * slots_per_wheel + digit
}

// Returns the first of the ticks that a slot stands for, while the clock reads `now`.
pub fn start_of(slot: Slot, now: Tick) -> Tick {
  shift = (slot / slots_per_wheel) * digit_bits
  higher_digits = (now >> shift) & ~(slots_per_wheel - 1)
  (higher_digits | (slot % slots_per_wheel)) << shift
}

// A slot of the finest wheel stands for one tick, so its timers fire instead of cascading.
pub fn is_finest(slot: Slot) -> Bool { slot < slots_per_wheel }

// Following one list through a large array waits for memory at every record. So a coarse slot has
// several lists, its lanes, which a cascade follows side by side. A slot of the finest wheel has
// one, since its records are usually in the cache already.
const lane_bits = 4
pub const lane_count = 1 << lane_bits
pub const list_count = slots_per_wheel + (slot_count - slots_per_wheel) * lane_count

// Returns the number of a slot's first list. Its other lanes come straight after it.
pub fn first_list(slot: Slot) -> Size {
  if is_finest(slot) { slot } else { slots_per_wheel + (slot - slots_per_wheel) * lane_count }
}

// Returns the list of a slot that the record at `index` goes in. The index is hashed, so that the
// lanes stay even if, say, every fourth record is a hen's.
pub fn list_for(slot: Slot, index: u32) -> Size {
  lane = if is_finest(slot) { 0 } else { Int((index *% 0x9e37_79b9) >> (32 - lane_bits)) }
  first_list(slot) + lane
}

// The wheel relies on the facts below, and on two more that slots.tests only tests: that slots come
// due in order, and that a timer's slot stays the same until the clock reaches it.

// A timer's slot never comes due after the timer does. In the finest wheel they're due together.
pub proof fn slots_are_never_late(due: Tick, now: Tick) {
  require now <= due

  spec slot = slot_for(due, now)

  claim now <= start_of(slot, now) <= due
  claim if is_finest(slot) { start_of(slot, now) == due }
}

// A cascade moves a timer to a finer wheel, so no timer cascades more than seven times.
pub proof fn cascades_go_down(due: Tick, now: Tick) {
  require now <= due, not is_finest(slot_for(due, now))

  spec slot = slot_for(due, now)

  claim slot_for(due, start_of(slot, now)) / slots_per_wheel < slot / slots_per_wheel
}
