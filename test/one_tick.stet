// The wheel's worst case: a million timers are due on the very last tick, so they share a slot in
// every wheel and cascade through all of them. A third are cancelled from that slot first.
//
// It fails unless exactly the others fire, each once and on that tick.

import wheel { Wheel }
import ../tests/support/rules { check }

const timer_count = 1_000_000

fn main() {
  due = Int.max_value()
  var timers = Wheel<Int>.new(timer_count), firings = List.filled(timer_count, 0)

  start = Clock.monotonic()
  handles = List.filled_by(timer_count, n => timers.schedule_at(due, n))
  for n in 0..timer_count by 3 { timers.cancel(handles[n]) }
  cascade_start = Clock.monotonic()
  is_early = timers.fire_next(due - 1) is not none
  firing_start = Clock.monotonic()
  timers.advance_to(due, (edit _, n) => { firings[n] += 1 })

  Console.print("scheduling and cancelling took {cascade_start - start}")
  Console.print("six cascades took {firing_start - cascade_start}")
  Console.print("firing took {Clock.monotonic() - firing_start}")

  check(not is_early, "no timer fires early")
  expected = List.filled_by(timer_count, n => Int(n % 3 != 0))
  check(firings == expected, "each timer fires once, unless it's cancelled")
}
