// The slots that the clock has to stop at. A slot that's been emptied stays until the clock gets
// there, so that removing a timer needn't look at the rest of its slot.

import ./slot_set { SlotSet }
import ./slots { Slot, Tick, digit_bits, digit_of, slots_per_wheel, start_of, wheel_count }

pub type Stops {
  wheels: [SlotSet; wheel_count] = [SlotSet.new(); wheel_count],
  // No stop comes before this tick, so an advance that ends sooner has nothing to look for.
  pub readonly quiet_until: Tick = 0,
}

pub fn Stops.new() -> Stops { Stops {} }

pub fn Stops.has(self, slot: Slot) -> Bool {
  @wheels[slot / slots_per_wheel].has(slot % slots_per_wheel)
}

pub inline fn Stops.add(edit self, slot: Slot) {
  if @has(slot) { return }
  @wheels[slot / slots_per_wheel].add(slot % slots_per_wheel)
  @quiet_until = 0
}

pub fn Stops.remove(edit self, slot: Slot) {
  @wheels[slot / slots_per_wheel].remove(slot % slots_per_wheel)
}

// Returns the tick of the first stop, and remembers that it's quiet until then.
pub inline fn Stops.find_first(edit self, now: Tick) -> Tick? {
  var first: Tick? = none
  if @wheels[0].steps_from(digit_of(now, 0)) is some(steps) { first = now + steps }

  for level in 1..wheel_count {
    // No slot of this wheel or a coarser one can start sooner.
    if first is some(tick) and (tick ^ now) >> (level * digit_bits) == 0 { break }

    // The clock's own slot has cascaded, so what's in it now is a whole turn away.
    next_digit = (digit_of(now, level) + 1) % slots_per_wheel
    steps = @wheels[level].steps_from(next_digit) else continue
    start = start_of(level, now, steps + 1)
    first = min(start, first else start)
  }

  @quiet_until = first else Int.max_value()
  first
}
