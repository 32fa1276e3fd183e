// A small farm makes a small save, however much room its wheel has.

import bytes { Bytes }
import wheel { Wheel }

type Kind = crop | hen | tree

data Event is Bytes { kind: Kind, number: u32 }

fn crop(number: Int) -> Event { Event { kind: :crop, number: u32(number) } }

fn hundred_crops() -> Wheel<Event> {
  var timers = Wheel<Event>.new(1_000_000)
  for n in 1..=100 { timers.schedule_at(600 + n, crop(n)) }
  timers
}

test "a farm with nothing planted saves in 200 bytes" {
  save = Wheel<Event>.new(1_000_000).save()
  expect save.size <= 200
  loaded = Wheel<Event>.load(save)
  expect loaded.now == 0 and loaded.size == 0 and loaded.capacity() == 1_000_000
}

test "a hundred crops save in 5,200 bytes, and ripen on time" {
  save = hundred_crops().save()
  expect save.size <= 5200
  var loaded = Wheel<Event>.load(save), fired = List<(Int, Event)>()
  loaded.advance_to(1000, (edit farm, event) => fired.push((farm.now, event)))
  expect fired == List.filled_by(100, at => (601 + at, crop(1 + at)))
}

test "a small save has its whole capacity, and the limit is on that" {
  save = hundred_crops().save()
  expect Wheel<Event>.load(save, max_capacity: 999_999) fails :too_large
  var loaded = Wheel<Event>.load(save, max_capacity: 1_000_000)
  expect loaded.save().size <= 5200
  for n in 0..999_900 { loaded.schedule_at(2000, crop(n)) }
  expect loaded.schedule_at(2000, crop(0)) fails :full
}
