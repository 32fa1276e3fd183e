import random

test "a timer's delay picks its wheel, and its due tick picks the slot" {
  expect slot_for(0, 0) == 0
  expect slot_for(7, 4) == 7
  expect slot_for(slots_per_wheel - 1, slots_per_wheel - 1) == slots_per_wheel - 1
  expect slot_for(slots_per_wheel + 5, slots_per_wheel) == slots_per_wheel + 1
  expect slot_for(slots_per_wheel + 5, slots_per_wheel - 1) == 5
  expect slot_for(Int.max_value(), Int.max_value()) == slot_count - 1
}

test "one tick ahead is in the finest wheel, across the edge of any other" {
  due = 1 << (each(1..wheel_count) * digit_bits)
  expect slot_for(due, 1) == 0
  expect first_visit(0, due - 1) == due
}

// Returns the tick at which the clock next gets to a slot. It has already emptied the slot that
// it's in, unless that's in the finest wheel.
fn first_visit(slot: Slot, now: Tick) -> Tick {
  level = slot / slots_per_wheel
  steps = (slot - slot_at(now, level)).floor_mod(slots_per_wheel)
  start_of(level, now, if steps == 0 and level > 0 { slots_per_wheel } else { steps })
}

test "a timer cascades through finer wheels until it's at its own tick" (a: Tick, b: Tick) {
  due = max(a, b)
  var now = min(a, b), slot = slot_for(due, due - now)
  while slot >= slots_per_wheel {
    start = first_visit(slot, now)
    expect now < start <= due
    now = start

    finer = slot_for(due, due - now)
    expect finer / slots_per_wheel < slot / slots_per_wheel
    slot = finer
  }

  expect first_visit(slot, now) == due
}

test "each list belongs to one slot, or to the round" {
  var next = 0
  for place in 0..=this_round {
    for lane in 0..lane_count {
      expect list_at(place, lane) == next
      next += 1
    }
  }

  expect next == list_count
}

test "evenly spaced records are spread over all the lanes" {
  stride = each(1, 2, 3, 4, 16, 1000, 1024)
  var counts = Map<Int, Int>()
  for n in 0..100 * lane_count { counts.increment(lane_for(u32(n * stride))) }
  expect counts.size == lane_count and counts.all((_, count) => 50 <= count <= 150)
}

// Returns sorted ticks, each of which differs from `now` in any number of its lower bits.
fn ticks_near(now: Tick, seed: u32) -> List<Tick> {
  var rng = random.new(seed)
  ticks: List<Tick> = List.filled_by(30, _ => now ^ Int(rng.next() >> (1 + rng.below(63))))
  ticks.sorted()
}

test "a timer's slot comes due at the same tick until the clock reaches it" (
  near: Tick,
  seed: u32,
) {
  ticks = ticks_near(near, seed)
  for at, now in ticks {
    for due in ticks[at..] {
      slot = slot_for(due, due - now)
      start = first_visit(slot, now)
      for later in ticks[at..] + [max(start - 1, now)] {
        if now <= later < start { expect first_visit(slot, later) == start }
      }
    }
  }
}
