// Times loads that are nothing like the farm's, so that tuning for it doesn't slow them unseen.

import random
import wheel { Wheel }

// Makes many tiny wheels, and fires three timers in each.
fn tiny_wheels() -> Int {
  var fired = 0
  for start in 0..20_000 {
    var timers = Wheel<Int>.new(3, now: start)
    for delay in [5, 700, 86_400] { timers.schedule_after(delay, 1) }
    timers.advance_to(start + 86_400, (edit _, n) => { fired += n })
  }

  fired
}

// Advances one tick at a time, though a timer is seldom due.
fn idle_frames() -> Int {
  var timers = Wheel<Int>.new(3), fired = 0
  for delay in [900, 50_000, 9_000_000] { timers.schedule_after(delay, delay) }
  for frame in 0..20_000_000 {
    timers.advance_to(frame, (edit lent, delay) => {
      fired += 1
      lent.schedule_after(delay, delay)
    })
  }

  fired
}

// Sets a timeout and cancels it, over and over, so that one record holds every timer.
fn one_busy_record() -> Int {
  var timers = Wheel<Int>.new(100), cancelled = 0
  for n in 0..20_000_000 {
    cancelled += timers.cancel(timers.schedule_after(n % 5000, 1)) else 0
  }

  cancelled
}

// Keeps some timers waiting for up to `longest` ticks each, until three million have fired.
fn steady(timer_count: wheel.Capacity, longest: Int) -> Int {
  var timers = Wheel<Int>.new(timer_count), rng = random.new(1), fired = 0
  for _ in 0..timer_count { timers.schedule_after(rng.below(longest), 1) }
  while fired < 3_000_000 and timers.fire_next(Int.max_value()) is some(n) {
    fired += n
    timers.schedule_after(rng.below(longest), n)
  }

  fired
}

fn time(name: Str, load: fn() -> Int fails wheel.Refusal) {
  start = Clock.monotonic()
  count = load()
  Console.print("{name}: {count.with_commas()} timers in {Clock.monotonic() - start}")
}

fn main() {
  time("tiny wheels", () => tiny_wheels())
  time("idle frames", () => idle_frames())
  time("one busy record", () => one_busy_record())
  time("a hundred, soon", () => steady(100, 200))
  time("a hundred, far apart", () => steady(100, 1 << 40))
  time("a million, in nanoseconds", () => steady(1_000_000, 60_000_000_000))
}
