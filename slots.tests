import random

test "a timer waits in the wheel of the highest digit that differs from the clock" {
  expect slot_for(0, 0) == 0
  expect slot_for(7, 3) == 7
  expect slot_for(slots_per_wheel - 1, 0) == slots_per_wheel - 1
  expect slot_for(slots_per_wheel + 5, 0) == slots_per_wheel + 1
  expect slot_for(slots_per_wheel + 5, slots_per_wheel) == 5
  expect slot_for(Int.max_value(), 0) == slot_count - 1
}

test "one tick ahead can be any wheel away" {
  wheel = each(0..=full_wheels)
  due = 1 << (wheel * digit_bits)
  slot = slot_for(due, due - 1)
  expect slot == wheel * slots_per_wheel + 1
  expect start_of(slot, due - 1) == due
}

test "a timer cascades through finer wheels until it's at its own tick" (a: Tick, b: Tick) {
  due = max(a, b)
  var now = min(a, b), slot = slot_for(due, now)
  while not is_finest(slot) {
    start = start_of(slot, now)
    expect now < start <= due
    now = start

    finer = slot_for(due, now)
    expect finer / slots_per_wheel < slot / slots_per_wheel
    slot = finer
  }

  expect start_of(slot, now) == due
}

test "each list belongs to one slot" {
  var next = 0
  for slot in 0..slot_count {
    expect first_list(slot) == next
    next += if is_finest(slot) { 1 } else { lane_count }
    expect first_list(slot) <= list_for(slot, u32(slot)) < next
  }

  expect next == list_count
}

test "evenly spaced records are spread over all the lanes" {
  stride = each(1, 2, 3, 4, 16, 1000, 1024)
  var counts = Map<Int, Int>()
  for n in 0..100 * lane_count { counts.increment(list_for(slots_per_wheel, u32(n * stride))) }
  expect counts.size == lane_count and counts.all((_, count) => 50 <= count <= 150)
}

// Returns sorted ticks, each of which differs from `now` in any number of its lower bits.
fn ticks_near(now: Tick, seed: u32) -> List<Tick> {
  var rng = random.new(seed)
  ticks: List<Tick> = List.filled_by(30, _ => now ^ Int(rng.next() >> (1 + rng.below(63))))
  ticks.sorted()
}

test "a timer in a lower slot is due before a higher slot starts" (near: Tick, seed: u32) {
  ticks = ticks_near(near, seed)
  for at, now in ticks {
    for first in ticks[at..] {
      for second in ticks[at..] {
        slot = slot_for(second, now)
        if slot_for(first, now) < slot { expect first < start_of(slot, now) }
      }
    }
  }
}

test "a timer's slot stays the same until the clock reaches it" (near: Tick, seed: u32) {
  ticks = ticks_near(near, seed)
  for at, now in ticks {
    for due in ticks[at..] {
      slot = slot_for(due, now)
      start = start_of(slot, now)
      for later in ticks[at..] + [max(start - 1, now)] {
        if now <= later < start { expect slot_for(due, later) == slot }
      }
    }
  }
}
