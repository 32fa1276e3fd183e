test "what's sealed can be opened, within the limit" (capacity: u32, contents: List<u8>) {
  save = seal(begin(capacity) + contents)
  expect open(save, capacity) == (version, capacity, contents[..])
  expect open(save, Int(capacity) - 1) fails :too_large
}

test "a changed byte is damage, even in the version or the capacity" {
  var save = seal(concat([begin(3), "wheat"]))
  save[each(0..save.size)] ^= u8(1) << each(0..8)
  expect open(save, 3) fails :damaged
}

test "a later version is newer, whatever follows it" {
  later = u32(each(3, 256, 0xffff_ffff))
  expect open(seal(concat(["WHEL", later.le_bytes(), each("", "anything")])), 0) fails :newer
}

test "a good checksum doesn't make something a save" {
  expect open(seal(copy begin(3)[..each(0..12)]), 3) fails :damaged
  expect open(seal(concat(["FARM", begin(3)[4..]])), 3) fails :damaged
  expect open(seal(concat(["WHEL", u32(0).le_bytes(), u32(3).le_bytes()])), 3) fails :damaged
}
