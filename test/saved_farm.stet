// Saves and loads wheels that are too large or too old for a plain test.
//
// It fails if a loaded wheel plays differently from the original, or if the save of a million
// timers has other bytes than it used to, or takes 40 MB, or a second to write or to read.

import bytes { Bytes }
import random
import wheel { Handle, Wheel }
import ../tests/support/checksum { checksum_of }
import ../tests/support/rules { check }

const thing_count = 1_000_000
const firing_count = 10_000_000

// Each kind's longest delay, at 60 ticks a second.
table Kind | longest: Int {
  crop     | 432_000
  hen      | 36_000
  tree     | 2_000_000_000
}

data Event is Bytes { kind: Kind, number: u32 }

type Farm { timers: Wheel<Event>, rng: random.Rng }

fn Farm.schedule(edit self, event: Event) -> ignorable Handle {
  @timers.schedule_after(@rng.below(event.kind.longest), event)
}

// Fires a timer and schedules it again. Returns its tick, its event and its new handle.
fn Farm.fire(edit self) -> (Int, Event, Handle) {
  claim never allocates

  event = @timers.fire_next(Int.max_value()) else panic("each thing always has a timer")
  (@timers.now, event, @schedule(event))
}

// Takes the best of three, since other scripts are running beside this one.
fn best_time<E>(work: fn() fails E) -> Duration fails E {
  var best = 24h
  for _ in 0..3 {
    start = Clock.monotonic()
    work()
    best = min(best, Clock.monotonic() - start)
  }

  best
}

fn save_a_million() {
  var farm = Farm { timers: Wheel<Event>.new(thing_count), rng: random.new(1) }
  for n in 0..thing_count {
    farm.schedule(Event { kind: Kind.all[n % 3], number: u32(0xffff_ffff - n) })
  }

  for _ in 0..firing_count { _ = farm.fire() }

  save = farm.timers.save()
  var loaded = Farm { timers: Wheel<Event>.load(save, thing_count), rng: farm.rng }
  to_save = best_time(() => check(farm.timers.save() == save, "each save is the same"))
  to_load = best_time(() => check(Wheel<Event>.load(save).is_full(), "each load is full"))
  Console.print("{save.size.with_commas()} bytes, saved in {to_save} and loaded in {to_load}")
  checksum = checksum_of(save)
  check(save.size == 25_589_062 and checksum == 6_667_875, "the save has the bytes of version 2")
  check(save.size < 40_000_000, "the save is under 40 MB")
  check(to_save < 1s and to_load < 1s, "saving and loading each take under a second")
  check(loaded.timers.waiting().count() == thing_count, "every timer is listed")

  for _ in 0..firing_count {
    check(farm.fire() == loaded.fire(), "both wheels play alike")
  }
}

fn save_a_worn_record() {
  (wheat, hen) = (Event { kind: :crop, number: 0 }, Event { kind: :hen, number: 1 })
  var timers = Wheel<Event>.new(1), handles = List<Handle>()
  for n in 1..=2_000_000 {
    handle = timers.schedule_at(5, wheat)
    timers.cancel(handle)
    if n == 1 or n == 2_000_000 { handles.push(handle) }
  }

  handles.push(timers.schedule_at(9, hen))
  timers = Wheel<Event>.load(timers.save())
  dues = handles.map(handle => timers.due_tick(handle))
  check(dues == [none, none, 9], "only the hen's handle finds a timer")
  check(timers.fire_next(9) == hen, "the hen fires")
  timers.schedule_at(20, wheat)
  for handle in handles {
    check(timers.cancel(handle) is none, "no old handle cancels the wheat")
  }
}

fn main() {
  save_a_million()
  save_a_worn_record()
}
