test "a number is never repeated, and finds its record until that has another" (picks: List<u8>) {
  // These blocks have two numbers each, so that records soon need spare ones.
  spare_owners = List.filled(picks.size, u32(0))
  var serials = Serials { ..Serials.new(3), spare_owners, block_bits: 1 }
  var issued = Set<Int>(), latest = Map<u32, Int>()
  for pick in picks {
    index = u32(pick % 4)
    serial = serials.issue(index)
    expect not issued.has(serial)
    issued.add(serial)
    if latest.get(index) is some(previous) { expect serials.holder(previous) is none }
    latest[index] = serial
    for holder, current in latest { expect serials.holder(current) == holder }
  }
}

test "one record can go through every spare block, which is a tenth of all numbers" {
  last_index = u32(each(1..60))
  var serials = Serials.new(last_index)
  block_size = 1 << serials.block_bits
  expect serials.spare_owners.size * block_size >= Int.max_value() / 10

  _ = serials.issue(last_index)
  for _ in 0..serials.spare_owners.size {
    serials.latest[last_index] |= block_size - 1
    serial = serials.issue(last_index)
    expect serials.holder(serial) == last_index
  }
}
