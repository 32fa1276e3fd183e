// Saves small farms whose wheels are too large or too old for a plain test.
//
// It fails if a save takes more than 200 bytes and 50 for each timer, or doesn't load as it was.
// With the argument `billion`, it plays that many firings in place of ten million.

import bytes { Bytes }
import wheel { Wheel }
import ../tests/support/rules { check }

type Kind = crop | hen | tree

data Event is Bytes { kind: Kind, number: u32 }

fn save_an_old_farm(firing_count: Int) {
  var timers = Wheel<Event>.new(1_000_000)
  for n in 1..=100 {
    timers.schedule_at(600 + n, Event { kind: :crop, number: u32(n) })
  }

  for _ in 0..firing_count {
    crop = timers.fire_next(Int.max_value()) else panic("each crop always has a timer")
    timers.schedule_after(100, crop)
  }

  save = timers.save()
  Console.print("{save.size.with_commas()} bytes after {firing_count.with_commas()} firings")
  check(save.size <= 5200, "a hundred crops save in 5,200 bytes")

  loaded = Wheel<Event>.load(save)
  check(loaded.now == 600 + firing_count, "a crop has fired on each tick")
  listed = loaded.waiting().map(timer => (timer.due - loaded.now, Int(timer.event.number)))
  check(listed.sorted() == List.filled_by(100, at => (at + 1, at + 1)), "each crop is listed once")
}

fn save_a_lone_tree() {
  tree = Event { kind: :tree, number: 4_294_967_295 }
  var timers = Wheel<Event>.new(20_000_000, now: 9_000_000_000_000_000_000)
  timers.schedule_at(Int.max_value(), tree)
  save = timers.save()
  Console.print("{save.size} bytes for a lone tree")
  check(save.size <= 250, "one tree saves in 250 bytes")

  timers = Wheel<Event>.load(save)
  check(timers.capacity() == 20_000_000, "the loaded wheel has all its room")
  check(timers.fire_next(Int.max_value()) == tree, "the tree fires")
  check(timers.now == 9_223_372_036_854_775_807, "the tree fires on its tick")
}

fn main() {
  save_an_old_farm(if Env.args() is ["billion"] { 1_000_000_000 } else { 10_000_000 })
  save_a_lone_tree()
}
