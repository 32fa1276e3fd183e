// Puts three million timers through one record, which is more than it has generations for.
//
// It fails if an earlier handle ever finds a later timer, or a new handle doesn't.

import wheel { Handle, Wheel }
import ../tests/support/rules { check }

fn main() {
  var timers = Wheel<Int>.new(1), stale = List<Handle>()
  for n in 0..3_000_000 {
    handle = timers.schedule_at(5000, n)
    check(stale.all(earlier => timers.cancel(earlier) is none), "no old handle finds timer {n}")
    check(timers.cancel(handle) == n, "timer {n} is found by its own handle")

    // A count that came round again would meet one of these.
    if (n + 1).is_power_of_two() or (n + 2).is_power_of_two() { stale.push(handle) }
  }
}
