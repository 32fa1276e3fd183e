// Puts three million timers through one record, which is more than it has generations for.
//
// It exits with 1 if an earlier handle ever finds a later timer, or a new handle doesn't.

import wheel { Handle, Wheel }

fn main() -> u8 {
  var timers = Wheel<Int>.new(1), stale = List<Handle>()
  for n in 0..3_000_000 {
    handle = timers.schedule_at(5000, n)
    if stale.any(earlier => timers.cancel(earlier) is not none) or timers.cancel(handle) != n {
      Log.line("timer {n} was found by the wrong handle")
      return 1
    }

    // A count that came round again would meet one of these.
    if (n + 1).is_power_of_two() or (n + 2).is_power_of_two() { stale.push(handle) }
  }

  0
}
