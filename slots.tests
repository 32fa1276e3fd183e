test "a timer waits in the wheel of the highest digit that differs from the clock" {
  expect slot_for(0, 0) == 0
  expect slot_for(7, 3) == 7
  expect slot_for(slots_per_wheel - 1, 0) == slots_per_wheel - 1
  expect slot_for(slots_per_wheel + 5, 0) == slots_per_wheel + 1
  expect slot_for(slots_per_wheel + 5, slots_per_wheel) == 5
  expect slot_for(Int.max_value(), 0) == slot_count - 1
}

test "one tick ahead can be any wheel away" {
  wheel = each(0..=full_wheels)
  due = 1 << (wheel * digit_bits)
  slot = slot_for(due, due - 1)
  expect slot == wheel * slots_per_wheel + 1
  expect start_of(slot, due - 1) == due
}

test "a timer cascades through finer wheels until it's at its own tick" (a: Tick, b: Tick) {
  due = max(a, b)
  var now = min(a, b), slot = slot_for(due, now)
  while not is_finest(slot) {
    start = start_of(slot, now)
    expect now < start <= due
    now = start

    finer = slot_for(due, now)
    expect finer / slots_per_wheel < slot / slots_per_wheel
    slot = finer
  }

  expect start_of(slot, now) == due
}
