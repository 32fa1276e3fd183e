// Times scheduling and cancelling beside a few other timers, and beside a thousand times as many.
// They're all due on one tick, so the lists are as long as they can be.
//
// It fails if the crowd makes a call much slower. Walking a list or searching the records
// would make it hundreds of times slower, and cache misses only a few times.

import wheel { Handle, Wheel }
import ../tests/support/rules { check }

const few = 1000
const many = 1000 * few
const slowdown_limit = 20

// Each round cancels this many timers, and then schedules as many again.
const batch_size = 800
const round_count = 20

// The crowd is scheduled `delay` ticks ahead. Then the clock moves on by `wait`, and if that gets
// to their tick, one of them fires.
table Crowd    | delay: Int | wait: Int {
  due_now      | 0          | 0
  due_soon     | 500        | 1
  coarse       | 5000       | 1
  cascaded     | 5000       | 4999
  half_fired   | 5000       | 5000
  // A record only holds the low bits of its tick, and these match the clock's.
  looks_due    | 1 << 27    | 0
  most_distant | 1 << 62    | 1
}

// Which of the crowd's timers are cancelled. Their age decides where they are in their lists.
type Age = oldest | middling | newest

// Returns the time that the quickest round took, since a busy machine only makes one slower.
fn time_round(crowd: Crowd, age: Age, timer_count: wheel.Capacity) -> Duration {
  var timers = Wheel<Int>.new(timer_count)
  var handles = List.filled_by(timer_count, n => timers.schedule_at(crowd.delay, n))
  if crowd is not :due_now and timers.fire_next(crowd.wait) is some(n) {
    handles[n] = timers.schedule_at(crowd.delay, n)
  }

  var quickest = 1h
  for round in 0..round_count {
    // A timer that's scheduled again becomes the newest, so the others' rounds move along.
    first = match age {
      :oldest => round * batch_size
      :middling => timer_count / 2 + round * batch_size
      :newest => timer_count - batch_size
    }

    start = Clock.monotonic()
    for n in first..first + batch_size {
      check(timers.cancel(handles[n % timer_count]) is not none, "no timer is lost")
    }

    for n in first..first + batch_size {
      handles[n % timer_count] = timers.schedule_at(crowd.delay, n)
    }

    quickest = min(quickest, Clock.monotonic() - start)
  }

  quickest
}

fn main() {
  for crowd in Crowd.all {
    for age in Age.all {
      (beside_few, beside_many) = (time_round(crowd, age, few), time_round(crowd, age, many))
      Console.print("{crowd.name}, {age.name}: {beside_few} beside a few, {beside_many} in a crowd")

      // The clock may not be fine enough to time the small round.
      limit = max(beside_few, 2us) * slowdown_limit
      check(beside_many <= limit, "scheduling and cancelling keep their speed as more timers wait")
    }
  }
}
