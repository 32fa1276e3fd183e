// Runs the farm of bench/farm.stet at both of its paces, beside a plain list of each thing's due
// tick. It fails if the wheel ever disagrees with that list.

import random
import wheel { Handle, Wheel }
import ../bench/farm { Pace, crop_count, firings_per_cancel, hen_count, kind_of, thing_count }
import ../tests/support/rules { check }

// This is over two hours, so every crop is replaced.
const firing_count = 8_000_000

type Farm { pace: Pace, rng: random.Rng, handles: List<Handle> = [], dues: List<Int> }

fn Farm.schedule(edit self, edit timers: Wheel<Int>, thing: Int) -> Handle {
  (kind, second) = (kind_of(thing), @pace.ticks_per_second)
  @dues[thing] = timers.now + @rng.between(kind.shortest * second, kind.longest * second)
  timers.schedule_at(@dues[thing], thing)
}

// Checks that a timer is firing on its due tick, and that it can't do so again.
fn Farm.check_firing(edit self, timers: Wheel<Int>, thing: Int) {
  check(replace(edit @dues[thing], -1) == timers.now, "a timer fires once, on its due tick")
}

fn Farm.restart(edit self, edit timers: Wheel<Int>, thing: Int) {
  handle = @handles[thing]
  check(timers.due_tick(handle) == @dues[thing], "a timer keeps its due tick")
  check(timers.cancel(handle) == thing, "a cancel returns its timer's event")
  @handles[thing] = @schedule(edit timers, thing)
  check(timers.cancel(handle) is none, "an old handle cancels nothing")
}

fn run(pace: Pace) {
  var timers = Wheel<Int>.new(thing_count), fired = 0
  var farm = Farm { pace, rng: random.new(1), dues: List.filled(thing_count, 0) }
  for thing in 0..thing_count { farm.handles.push(farm.schedule(edit timers, thing)) }

  while fired < firing_count {
    timers.advance_to(timers.now + pace.ticks_per_frame, (edit lent, thing) => {
      farm.check_firing(lent, thing)
      farm.handles[thing] = farm.schedule(edit lent, thing)
      fired += 1
      if fired % firings_per_cancel == 0 {
        farm.restart(edit lent, farm.rng.below(crop_count + hen_count))
      }
    })
  }

  timers.advance_to(Int.max_value(), (edit lent, thing) => farm.check_firing(lent, thing))
  check(farm.dues.all(due => due == -1), "every timer fires")
}

fn main() {
  for pace in Pace.all { run(pace) }
}
