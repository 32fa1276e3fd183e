test "each link keeps its own value" (next: u32, previous: u32) {
  var links = Links {}
  links.set_previous(previous)
  links.set_next(next)
  expect links.next() == next and links.previous() == previous
  links.put_before(previous)
  expect links.next() == previous and links.previous() == no_record
}

test "a stamp gives back a near timer's delay" (due: Tick, generation: Generation) {
  var stamp = Stamp {}
  stamp.set(due, false, generation)
  delay = min(due, each(0, 1, 12_345, distant_delay - 1))
  expect stamp.delay(due - delay) == delay and not stamp.is_distant()
  expect stamp.generation() == generation and stamp.finest_digit() == due % slots_per_wheel
}
