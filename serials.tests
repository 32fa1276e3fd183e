test "a number is never repeated, and finds its record until that has another" (picks: List<u8>) {
  // These blocks have two numbers each, so that records soon need spare ones.
  spare_owners = List.filled(picks.size, u32(0))
  var serials = Serials { ..Serials.new(3), spare_owners, block_bits: 1 }
  var issued = Set<Int>(), latest = Map<u32, Int>()
  for pick in picks {
    index = u32(pick % 4)
    serial = serials.issue(index)
    expect not issued.has(serial)
    issued.add(serial)
    if latest.get(index) is some(previous) { expect serials.holder(previous) is none }
    latest[index] = serial
    for holder, current in latest { expect serials.holder(current) == holder }
  }
}

test "numbers come back from a save, along with the spare blocks that were taken" {
  var serials = Serials.new(200)
  for index in [u32(7), 200, 7, 1].first_items(each(0..=4)) {
    _ = serials.issue(index)
    serials.latest[index] |= (1 << serials.block_bits) - 1
    _ = serials.issue(index)
  }

  _ = serials.issue(3)
  expect Serials.restore(200, serials.saved()) == serials
}

test "a save can't name a record or a block that isn't there" {
  beyond = 201 << Serials.new(200).block_bits
  expect Serials.restore(200, SavedSerials { spare_owners: [201], latest: [] }) is none
  expect Serials.restore(200, SavedSerials { spare_owners: [], latest: [beyond] }) is none
  expect Serials.restore(200, SavedSerials { spare_owners: [5], latest: [beyond] }) is not none
  expect Serials.restore(1, SavedSerials { spare_owners: [1, 1], latest: [] }) is none
}

test "a save may have used 9 × 10^17 numbers, and no more" {
  last = (1 << Serials.new(1).block_bits) + 900_000_000_000_000_000
  expect Serials.restore(1, SavedSerials { spare_owners: [], latest: [last] }) is not none
  expect Serials.restore(1, SavedSerials { spare_owners: [], latest: [last + 1] }) is none
}

test "a save whose records are about to use up the spare blocks is refused" {
  last_index = u32(each(1..60))
  var serials = Serials.new(last_index)
  block_end = (1 << serials.block_bits) - 1

  // Either one record has been through all the spares, or many are each about to need one.
  is_one_record = each(true, false)
  for n in 0..=serials.spare_owners.size {
    index = if is_one_record { last_index } else { u32(1 + n % last_index) }
    _ = serials.issue(index)
    serials.latest[index] |= block_end
  }

  expect Serials.restore(last_index, serials.saved()) is none
}

test "one record can go through every spare block, which is a tenth of all numbers" {
  last_index = u32(each(1..60))
  var serials = Serials.new(last_index)
  block_size = 1 << serials.block_bits
  expect serials.spare_owners.size * block_size >= Int.max_value() / 10

  _ = serials.issue(last_index)
  for _ in 0..serials.spare_owners.size {
    serials.latest[last_index] |= block_size - 1
    serial = serials.issue(last_index)
    expect serials.holder(serial) == last_index
  }
}
