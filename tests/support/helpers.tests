// What several suites of tests share.

import bytes { Anywhere, Bytes }
import wheel { Wheel }

// Fires all that's due by `until`, and lists each event after the tick that it fired on.
pub fn fire_all<T: Owned>(edit timers: Wheel<T>, until: Int) -> List<(Int, T)> {
  var fired = List<(Int, T)>()
  while timers.fire_next(until) is some(event) { fired.push((timers.now, event)) }
  fired
}

// Tries each way to cut a save short, to change one of its bytes and to add a byte to its end.
pub fn expect_damage_is_noticed<T: Owned + Bytes<Anywhere>>(
  take save: List<u8>,
  max_capacity: Int,
) {
  for at in 0..save.size {
    expect Wheel<T>.load(save[..at], max_capacity) fails :damaged
    for change in 1..=255 {
      save[at] ^= u8(change)
      expect Wheel<T>.load(save, max_capacity) fails :damaged
      save[at] ^= u8(change)
    }
  }

  for byte in 0..=255 {
    expect Wheel<T>.load(save + [u8(byte)], max_capacity) fails :damaged
  }
}
