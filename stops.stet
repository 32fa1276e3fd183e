// The slots that the clock has to stop at. A slot that's been emptied stays until the clock gets
// there, so that removing a timer needn't look at the rest of its slot.

import ./slot_set { SlotSet }
import ./slots {
  Level, Slot, Tick, arrival, arrives_in_order, arrives_later, arrives_now, digit_bits, slot_at,
  slot_count, slots_per_wheel, start_of, steps_to_upcoming, upcoming_digit, wheel_count,
}

pub type Stops {
  wheels: [SlotSet; wheel_count] = [SlotSet.new(); wheel_count],
  // No stop comes before this tick, so an advance that ends sooner has nothing to look for.
  pub readonly quiet_until: Tick = 0,
}
  // The coarsest wheel has fewer slots than its set has room for.
  claim every digit in slot_count % slots_per_wheel..slots_per_wheel {
    not @wheels[wheel_count - 1].has(digit)
  }

pub fn Stops.new() -> Stops {
  claim every slot: Slot { not result.has(slot) }

  Stops {}
}

pub fn Stops.has(self, slot: Slot) -> Bool {
  @wheels[slot / slots_per_wheel].has(slot % slots_per_wheel)
}

pub inline fn Stops.add(edit self, slot: Slot) {
  claim every other: Slot { @has(other) == (other == slot or (old self).has(other)) }
  claim @quiet_until == if (old self).has(slot) { old @quiet_until } else { 0 }

  if @has(slot) { return }
  @wheels[slot / slots_per_wheel].add(slot % slots_per_wheel)
  @quiet_until = 0
}

pub fn Stops.remove(edit self, slot: Slot) {
  claim every other: Slot { @has(other) == (other != slot and (old self).has(other)) }
  claim @quiet_until == old @quiet_until

  @wheels[slot / slots_per_wheel].remove(slot % slots_per_wheel)
}

// Returns the tick of the first stop, and remembers that it's quiet until then.
pub inline fn Stops.find_first(edit self, now: Tick) -> Tick? {
  proved require @are_within(now, wheel_count)
  claim never panics
  claim every slot: Slot { @has(slot) == (old self).has(slot) }
  claim @are_within(now, wheel_count)
  claim if result is none {
    every slot: Slot { not @has(slot) }
  }

  claim if result is some(tick) {
    tick == @quiet_until and (tick > now or (tick == now and @has(slot_at(now, 0))))
  }

  var first = @first_in(0, now)
  for level in 1..wheel_count {
    invariant if first is some(tick) { tick > now or (tick == now and @has(slot_at(now, 0))) }
    invariant every slot: Slot {
      if slot / slots_per_wheel < level and @has(slot) {
        first is some(tick) and tick <= arrival(slot, now, wheel_count)
      }
    }

    // No slot of this wheel or a coarser one can start sooner.
    if first is some(tick) and (tick ^ now) >> (level * digit_bits) == 0 {
      prove every slot: Slot {
        if slot / slots_per_wheel >= level { tick < arrival(slot, now, wheel_count) }
      } by {
        arrives_later(slot, level, now, tick)
      }

      break
    }

    start = @first_in(level, now) else continue
    first = min(start, first else start)
  }

  @quiet_until = first else Int.max_value()
  first
}

// Returns the tick of one wheel's first stop.
inline fn Stops.first_in(self, level: Level, now: Tick) -> Tick? {
  proved require @are_within(now, wheel_count)
  claim never panics
  claim if result is some(tick) {
    tick > now or (tick == now and level == 0 and @has(slot_at(now, 0)))
  }

  claim every slot: Slot {
    if slot / slots_per_wheel == level and @has(slot) {
      result is some(tick) and tick <= arrival(slot, now, wheel_count)
    }
  }

  digit = upcoming_digit(now, level)
  steps = try @wheels[level].steps_from(digit)

  spec found = level * slots_per_wheel + (digit + steps) % slots_per_wheel
  prove found < slot_count and @has(found)
  prove (found % slots_per_wheel - digit).floor_mod(slots_per_wheel) == steps
  proof arrives_in_order(found, now)
  prove every slot: Slot {
    if slot / slots_per_wheel == level and @has(slot) {
      arrival(found, now, wheel_count) <= arrival(slot, now, wheel_count)
    }
  } by {
    arrives_in_order(slot, now)
  }

  start_of(level, now, steps_to_upcoming(level) + steps)
}

// Whether every stop lies between `quiet_until` and the last tick.
pub spec fn Stops.are_within(self, now: Tick, pending: Int) -> Bool {
  every slot: Slot {
    if @has(slot) {
      @quiet_until <= arrival(slot, now, pending) <= Int.max_value()
    }
  }
}
