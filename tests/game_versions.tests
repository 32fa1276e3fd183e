// One version of a game may be unable to read another's events. Their save isn't damaged, and the
// game has to be able to tell, so that it keeps the save.

import bytes { Anywhere, Bytes }
import wheel { Wheel }
import ./support/checksum { with_checksum, without_checksum }
import ./support/helpers { expect_damage_is_noticed, fire_all }

type Earlier = wheat | hen
type Later = wheat | hen | goat

Earlier is Bytes { is_saved = true }
Later is Bytes { is_saved = true }

fn save_with_goat() -> List<u8> {
  var timers = Wheel<Later>.new(10)
  timers.schedule_at(5, :wheat)
  timers.schedule_at(9, :goat)
  timers.save()
}

test "a save with a goat only loads in the earlier game once the goat has gone" {
  save = save_with_goat()
  expect Wheel<Earlier>.load(save, 10) fails :unreadable_event

  var later = Wheel<Later>.load(save, 10)
  expect later.waiting().map(timer => (timer.due, timer.event)).sorted_by(timer => timer.0)
    == [(5, :wheat), (9, :goat)]

  goats = later.waiting().filter(timer => timer.event is :goat).map(timer => timer.handle)
  later.cancel(goats[0])
  var earlier = Wheel<Earlier>.load(later.save(), 10)
  expect fire_all(edit earlier, 20) == [(5, :wheat)]
}

// This earlier game keeps the events that it doesn't know.
type Tolerant = wheat | hen | other(bytes.Unknown)

Tolerant is Bytes { is_saved = true }

test "a goat and its handle come through an earlier game that keeps unknown events" {
  var later = Wheel<Later>.new(10)
  later.schedule_at(5, :wheat)
  goat = later.schedule_at(9, :goat)

  var earlier = Wheel<Tolerant>.load(later.save(), 10)
  expect fire_all(edit earlier, 6) is [(5, :wheat)]

  later = Wheel<Later>.load(earlier.save(), 10)
  expect later.size == 1 and later.due_tick(goat) == 9
  expect fire_all(edit later, 20) == [(9, :goat)]
}

test "too large and newer come before an event that can't be read" {
  var save = save_with_goat()
  expect Wheel<Earlier>.load(save, 9) fails :too_large
  save[4] = 3
  expect Wheel<Earlier>.load(with_checksum(without_checksum(save)), 10) fails :newer
}

test "a wrong checksum is damage, even if an event can't be read" {
  expect_damage_is_noticed<Earlier>(save_with_goat(), max_capacity: 10)
}

test "a byte after the last event is damage, even with the checksum repaired" {
  save = save_with_goat()
  for byte in 0..=255 {
    lengthened = with_checksum(concat([without_checksum(save), [u8(byte)]]))
    expect Wheel<Later>.load(lengthened, 10) fails :damaged
  }
}

test "a save without its last event is damaged, or unreadable once the checksum is repaired" {
  var timers = Wheel<Text>.new(10)
  timers.schedule_at(5, "wheat")
  save = timers.save()
  cut = try without_checksum(save).strip_suffix(bytes.encode<Text>("wheat"))
  expect Wheel<Text>.load(cut, 10) fails :damaged
  expect Wheel<Text>.load(with_checksum(cut), 10) fails :unreadable_event
}

// This version's cases have the same names, and hold more.
type Detailed = wheat(Int) | hen(Int, Text?) | goat

Detailed is Bytes

// These are ways in which a game might change its record of an egg.
data Egg is Bytes { grams: Int }
data SmallEgg is Bytes { grams: Int where 0 <= it < 50 }
data BrownEgg is Bytes { grams: Int, is_brown: Bool }
data NamedEgg is Bytes { grams: Int, name: Text? }
data WordyEgg is Bytes { grams: Text }
data AnyEgg is Bytes { rest: bytes.Unknown }
data FineEgg { milligrams: i128 }

FineEgg is Bytes {
  is_saved = true
  version = 2
  fn upgrade(take before: Egg) -> FineEgg { FineEgg { milligrams: i128(before.grams) * 1000 } }
}

// Saves some events, and loads them in a game of each version.
fn try_each_version<T: Owned + Copy + Bytes<Anywhere>>(events: [T]) {
  var timers = Wheel<T>.new(events.size)
  for due, event in events { timers.schedule_at(due, event) }
  (save, written) = (timers.save(), events.map(event => bytes.encode(event)))

  expect_right_answer<Earlier>(save, written)
  expect_right_answer<Later>(save, written)
  expect_right_answer<Detailed>(save, written)
  expect_right_answer<Egg>(save, written)
  expect_right_answer<SmallEgg>(save, written)
  expect_right_answer<BrownEgg>(save, written)
  expect_right_answer<NamedEgg>(save, written)
  expect_right_answer<WordyEgg>(save, written)
  expect_right_answer<AnyEgg>(save, written)
  expect_right_answer<FineEgg>(save, written)
  expect_right_answer<List<Egg>>(save, written)
  expect_right_answer<Int?>(save, written)
  expect_right_answer<(Int, Int)>(save, written)
  expect_right_answer<[Int; 2]>(save, written)
  expect_right_answer<Set<Int>>(save, written)
  expect_right_answer<Map<Int, Int>>(save, written)
}

// The save has to load if the game can read each of its events, and otherwise say that it can't.
fn expect_right_answer<T: Owned + Bytes<Anywhere>>(save: [u8], events: [List<u8>]) {
  if events.all(event => bytes.try_decode<T>(event) is not none) {
    expect Wheel<T>.load(save).size == events.size
  } else {
    expect Wheel<T>.load(save) fails :unreadable_event
  }
}

// A farm from each of several versions of the game.
data Farms {
  animals: List<Later>,
  details: List<Detailed>,
  eggs: List<Egg>,
  brown_eggs: List<BrownEgg>,
  named_eggs: List<NamedEgg>,
  fine_eggs: List<FineEgg>,
  boxes: List<List<NamedEgg>>,
  counts: List<Int?>,
  rows: List<List<Int>>,
}

test "a save that nobody altered is never damaged, whichever version reads it" (farms: Farms) {
  try_each_version(farms.animals)
  try_each_version(farms.details)
  try_each_version(farms.eggs)
  try_each_version(farms.brown_eggs)
  try_each_version(farms.named_eggs)
  try_each_version(farms.fine_eggs)
  try_each_version(farms.boxes)
  try_each_version(farms.counts)
  try_each_version(farms.rows)
}
