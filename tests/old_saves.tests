// Players keep their saves, so each of these files has to load and play like this for good. If the
// format changes, add a file for the new version. Don't write an old one again.

import wheel { Wheel }

// This has a half-fired round, timers in five of the wheels, and records that are worn out.
const version_1: [u8] = embed "version_1.save"

test "a save of version 1 has its timers, and gives the same handles and firings" {
  var timers = Wheel<Int>.load(version_1)
  expect timers.now == 50 and timers.capacity() == 14

  listed = timers.waiting().map(timer => (copy timer.event, timer.due, timer.handle.to_int()))
  expect listed.sorted() == [
    (0, 50, 4503591037435905),
    (2, 50, -864691128455135234),
    (3, 50, 4503591037435908),
    (5, 700, -1729382256910270466),
    (6, 1030, 4503591037435911),
    (7, 1030, 4503586742468616),
    (9, 1 << 27, 4503591037435914),
    (10, 1 << 40, 4503586742468619),
    (11, Int.max_value(), -3458764513820540930),
    (12, 50, 4503591037435906),
    (13, 1030, 4503591037435909),
  ]

  expect List.filled_by(3, n => timers.schedule_at(1030, 14 + n).to_int())
    == [-2594073385365405699, 4503591037435917, 4503586742468622]

  var fired = List<Int>()
  timers.advance_to(Int.max_value(), (edit _, event) => fired.push(event))
  expect fired == [3, 0, 2, 12, 5, 15, 6, 14, 16, 7, 13, 9, 10, 11]
}

// These are of the same farm as above, in a wheel with room that it has never used.
const version_1_roomy: [u8] = embed "version_1_roomy.save"
const version_2: [u8] = embed "version_2.save"

test "a save with unused room gives the same handles and firings in either version" {
  var timers = Wheel<Int>.load(each(version_1_roomy, version_2))
  expect timers.now == 50 and timers.capacity() == 300

  listed = timers.waiting().map(timer => (copy timer.event, timer.due, timer.handle.to_int()))
  expect listed.sorted() == [
    (0, 50, 4503591037435905),
    (2, 50, -54043195528445954),
    (3, 50, 4503591037435908),
    (5, 700, -108086391056891906),
    (6, 1030, 4503591037435911),
    (7, 1030, 4503586742468616),
    (9, 1 << 27, 4503591037435914),
    (10, 1 << 40, 4503586742468619),
    (11, Int.max_value(), -216172782113783810),
    (12, 50, 4503591037435906),
    (13, 1030, 4503591037435909),
  ]

  // The last two of these have records that were unused.
  expect List.filled_by(5, n => timers.schedule_at(1030, 14 + n).to_int())
    == [-162129586585337859, 4503591037435917, 4503586742468622, 4294967311, 4294967312]

  var fired = List<Int>()
  timers.advance_to(Int.max_value(), (edit _, event) => fired.push(event))
  expect fired == [3, 0, 2, 12, 5, 15, 6, 14, 16, 7, 13, 17, 18, 9, 10, 11]
}

test "a small farm's save of version 1 is small once it's saved again" {
  expect Wheel<Int>.load(version_1_roomy).save().size <= 200 + 50 * 14 < version_1_roomy.size
}

test "a farm saves as the same bytes that version 2 first wrote" {
  expect Wheel<Int>.load(each(version_1_roomy, version_2)).save() == version_2
}
