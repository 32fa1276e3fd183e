// Whatever the order within a tick is, it mustn't leave a timer waiting for ever.

import random
import wheel { Wheel }

test "a timer that's due fires soon, however many more are added to its tick" (seed: u32) {
  var rng = random.new(seed)
  capacity = rng.between(2, 60)
  due = [0, 7, 5000, 1 << 40][rng.below(4)]

  // A timer's event is the position of its handle.
  var timers = Wheel<Int>.new(capacity)
  var handles = List.filled_by(rng.between(1, capacity), n => timers.schedule_at(due, n))
  var added_at = List.filled(handles.size, 0), oldest = 0
  for firings in 1..=10 * capacity {
    expect timers.fire_next(due) is not none

    // The tick never runs out of timers, since each firing adds at least one.
    if rng.below(4) == 0 {
      timers.cancel(handles[rng.between(oldest, handles.size - 1)])
    }

    for _ in 0..min(rng.between(1, 3), capacity - timers.size) {
      handles.push(timers.schedule_after(0, handles.size))
      added_at.push(firings)
    }

    while timers.due_tick(handles[oldest]) is none { oldest += 1 }
    expect firings - added_at[oldest] < 2 * capacity
  }
}
