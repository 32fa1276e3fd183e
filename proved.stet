// This file is only here for its proofs. The package's users can't import it.

import ./wheel { Handle, Wheel }

pub type Call = schedule_at(Int, Int) | schedule_after(Int, Int) | cancel(Handle) | fire_next(Int)

// Once a timer has stopped waiting, for any reason, its handle cancels nothing, whatever calls came
// before or after. Returns what that cancel returned, or none if it didn't get that far.
pub fn cancel_too_late(edit timers: Wheel<Int>, due: Int, before: [Call], after: [Call]) -> Int? {
  claim result is none

  handle = timers.schedule_at(due, 0) catch _ { return none }
  for call in before {
    invariant timers.has_issued(handle)

    make_call(edit timers, call)
  }

  if timers.due_tick(handle) is not none { return none }
  for call in after {
    invariant timers.has_ended(handle)

    make_call(edit timers, call)
  }

  timers.cancel(handle)
}

fn make_call(edit timers: Wheel<Int>, call: Call) {
  match call {
    :schedule_at(due, event) => _ = timers.schedule_at(due, event) catch _ { return }
    :schedule_after(delay, event) => _ = timers.schedule_after(delay, event) catch _ { return }
    :cancel(handle) => timers.cancel(handle)
    :fire_next(until) => _ = timers.fire_next(until)
  }
}
