// A small farm makes a small save, however much room its wheel has.

import bytes { Bytes }
import random
import wheel { Wheel }

pub type Kind = crop | hen | tree

pub data Event is Bytes { kind: Kind, number: u32 }

fn crop(number: Int) -> Event { Event { kind: :crop, number: u32(number) } }

fn hundred_crops() -> Wheel<Event> {
  var timers = Wheel<Event>.new(1_000_000)
  for n in 1..=100 { timers.schedule_at(600 + n, crop(n)) }
  timers
}

test "a farm with nothing planted saves in 200 bytes" {
  save = Wheel<Event>.new(1_000_000).save()
  expect save.size <= 200
  loaded = Wheel<Event>.load(save)
  expect loaded.now == 0 and loaded.size == 0 and loaded.capacity() == 1_000_000
}

test "a hundred crops save in 5,200 bytes, and ripen on time" {
  save = hundred_crops().save()
  expect save.size <= 5200
  var loaded = Wheel<Event>.load(save), fired = List<(Int, Event)>()
  loaded.advance_to(1000, (edit farm, event) => fired.push((farm.now, event)))
  expect fired == List.filled_by(100, at => (601 + at, crop(1 + at)))
}

test "a small save has its whole capacity, and the limit is on that" {
  save = hundred_crops().save()
  expect Wheel<Event>.load(save, max_capacity: 999_999) fails :too_large
  var loaded = Wheel<Event>.load(save, max_capacity: 1_000_000)
  expect loaded.save().size <= 5200
  for n in 0..999_900 { loaded.schedule_at(2000, crop(n)) }
  expect loaded.schedule_at(2000, crop(0)) fails :full
}

test "a farm that grows and shrinks saves in 50 bytes for each timer at its peak" (seed: u32) {
  check_sizes(seed, each(0, 1, 300), (edit _) => {})
}

// Plays a farm that never has more than `peak` timers. Its ticks and events take as many bytes as
// they can, and it sometimes goes on from its save.
pub fn check_sizes(seed: u32, peak: Size, prepare: fn(edit Wheel<Event>)) {
  var rng = random.new(seed)
  capacity = peak + rng.below(5000)
  var timers = Wheel<Event>.new(capacity, now: 1 << 62)
  prepare(edit timers)
  for _ in 0..30 {
    match rng.below(3) {
      0 => for _ in timers.size..peak {
        timers.schedule_after(rng.below(1 << rng.below(57)), crop(0xffff_ffff))
      }
      1 => for _ in 0..rng.between(0, timers.size) { _ = timers.fire_next(Int.max_value()) }
      else => for handle in timers.waiting().map(timer => timer.handle) {
        if rng.below(2) == 0 { timers.cancel(handle) }
      }
    }

    save = timers.save()
    expect save.size <= 200 + 50 * peak
    if rng.below(3) == 0 { timers = Wheel<Event>.load(save, capacity) }
    expect timers.capacity() == capacity
  }
}
