// One version of a game may be unable to read another's events. Their save isn't damaged, and the
// game has to be able to tell, so that it keeps the save.

import bytes { Anywhere, Bytes }
import crc
import wheel { Wheel }
import ./saving { fire_all }

type Earlier = wheat | hen
type Later = wheat | hen | goat

Earlier is Bytes { is_saved = true }
Later is Bytes { is_saved = true }

const unreadable = "an event in the save can't be read as this game's type"

// Returns what a game shows when it can't load a save, or none if it can.
fn refusal<T: Owned + Bytes<Anywhere>>(save: [u8]) -> Text? {
  _ = Wheel<T>.load(save) catch reason { return "{reason}" }
  none
}

fn save_with_goat() -> List<u8> {
  var timers = Wheel<Later>.new(10)
  timers.schedule_at(5, :wheat)
  timers.schedule_at(9, :goat)
  timers.save()
}

test "a save with a goat only loads in the earlier game once the goat has gone" {
  save = save_with_goat()
  expect refusal<Earlier>(save) == unreadable

  var later = Wheel<Later>.load(save, 10)
  expect later.waiting().map(timer => (timer.due, timer.event)).sorted_by(timer => timer.0)
    == [(5, :wheat), (9, :goat)]

  goats = later.waiting().filter(timer => timer.event is :goat).map(timer => timer.handle)
  later.cancel(goats[0])
  var earlier = Wheel<Earlier>.load(later.save(), 10)
  expect fire_all(edit earlier, 20) == [(5, :wheat)]
}

fn sealed(unsealed: [u8]) -> List<u8> { concat([unsealed, crc.crc32(0, unsealed).le_bytes()]) }

test "too large and newer come before an event that can't be read" {
  var save = save_with_goat()
  expect Wheel<Earlier>.load(save, 9) fails :too_large
  save[4] = 3
  expect Wheel<Earlier>.load(sealed(save[..save.size - 4]), 10) fails :newer
}

test "a wrong checksum is damage, even if an event can't be read" {
  var save = save_with_goat()
  for at in 0..save.size {
    expect Wheel<Earlier>.load(save[..at], 10) fails :damaged
    for change in 1..=255 {
      save[at] ^= u8(change)
      expect Wheel<Earlier>.load(save, 10) fails :damaged
      save[at] ^= u8(change)
    }
  }

  for byte in 0..=255 {
    expect Wheel<Earlier>.load(save + [u8(byte)], 10) fails :damaged
  }
}

test "a byte after the last event is damage, even with the checksum repaired" {
  save = save_with_goat()
  for byte in 0..=255 {
    lengthened = sealed(concat([save[..save.size - 4], [u8(byte)]]))
    expect Wheel<Later>.load(lengthened, 10) fails :damaged
  }
}
