import ./calendar { age, age_first }
import ./record { distant_delay }
import ./slots { digit_bits, lane_count }
import ./tests/model
import ./tests/small_saves
import ./tests/support/helpers { fire_all }

test "timers fire in the order of their ticks, and only once" {
  var wheel = Wheel<Text>.new(3)
  wheel.schedule_at(31_536_000, "apples")
  wheel.schedule_at(60, "hen")
  wheel.schedule_at(86_400, "wheat")
  expect fire_all(edit wheel, 100_000) == [(60, "hen"), (86_400, "wheat")]
  expect wheel.now == 100_000 and wheel.size == 1
  expect fire_all(edit wheel, Int.max_value()) == [(31_536_000, "apples")]
  expect wheel.size == 0
}

test "a timer beside the edge of any wheel is neither early nor late" {
  due = (1 << each(2..63)) + each(-1, 0, 1)
  var wheel = Wheel<Int>.new(1, now: each(0, 1, due - 1))
  wheel.schedule_at(due, 7)
  expect fire_all(edit wheel, due - 1).is_empty()
  expect fire_all(edit wheel, due) == [(due, 7)]
}

test "a timer keeps its due tick on either side of the longest delay that its record holds" {
  now = each(0, 1, distant_delay - 1, 1 << 50)
  due = now + distant_delay * each(1, 2, 1 << 20) + each(-1, 0, 1)
  var wheel = Wheel<Int>.new(1, now)
  wheel.cancel(wheel.schedule_at(Int.max_value(), 0))  // This leaves a distant tick behind.
  handle = wheel.schedule_at(due, 7)
  for until in [now, now + 1, due - (1 << 20), due - 1] {
    expect wheel.fire_next(until) is none and wheel.due_tick(handle) == due
  }

  expect fire_all(edit wheel, Int.max_value()) == [(due, 7)]
}

test "the last tick can be reached, and nothing beyond it" {
  var wheel = Wheel<Int>.new(2, now: 1)
  expect wheel.schedule_after(Int.max_value(), 1) fails :beyond_last_tick
  wheel.schedule_after(Int.max_value() - 1, 2)
  expect fire_all(edit wheel, Int.max_value()) == [(Int.max_value(), 2)]
}

test "the current tick can be scheduled, and the past can't" {
  var wheel = Wheel<Int>.new(2, now: 50)
  expect wheel.schedule_at(each(49, -1, Int.min_value()), 1) fails :in_the_past
  expect wheel.schedule_after(each(-1, Int.min_value()), 1) fails :in_the_past
  wheel.schedule_after(0, 2)
  expect fire_all(edit wheel, 60) == [(50, 2)]
}

test "the clock never goes back" {
  var wheel = Wheel<Int>.new(1, now: 50)
  wheel.schedule_at(50, 1)
  expect wheel.fire_next(each(49, -1)) is none
  expect wheel.now == 50 and wheel.size == 1
}

test "a full wheel refuses a timer and keeps the ones that it has" {
  capacity = each(0, 1, 5)
  var wheel = Wheel<Int>.new(capacity)
  for n in 0..capacity { wheel.schedule_at(n << digit_bits, n) }
  expect wheel.is_full() and wheel.capacity() == capacity
  expect wheel.schedule_at(1, 99) fails :full
  expect fire_all(edit wheel, 1 << 40) == List.filled_by(capacity, n => (n << digit_bits, n))
}

test "any of a slot's timers can be cancelled without disturbing the others" {
  due = each(5, 1 << 20)
  (first, second) = (each(0..4), each(0..4))
  var wheel = Wheel<Int>.new(4)
  handles = List.filled_by(4, n => wheel.schedule_at(due, n))
  expect wheel.cancel(handles[first]) == first
  expect wheel.cancel(handles[second]) == if second == first { none } else { some(second) }

  others = [0, 1, 2, 3].filter(n => n != first and n != second)
  expect fire_all(edit wheel, due).sorted() == others.map(n => (due, n))
}

test "timers that share a list can be cancelled, and their records reused in any slot" {
  (due, other_due) = (each(0, 5, 5000), each(0, 5, 5000))
  count = 4 * lane_count
  var wheel = Wheel<Int>.new(count)
  handles = List.filled_by(count, n => wheel.schedule_at(due, n))
  stride = each(1, 2, 3)
  for n in 0..count by stride {
    expect wheel.cancel(handles[n]) == n
    wheel.schedule_at(other_due, n)
  }

  expected = List.filled_by(count, n => (if n % stride == 0 { other_due } else { due }, n))
  expect fire_all(edit wheel, 5000).sorted() == expected.sorted()
}

test "a timer can be cancelled at any stage of its cascade" {
  due = 0x0123_4567_89ab_cdef
  var wheel = Wheel<Int>.new(1)
  handle = wheel.schedule_at(due, 1)
  expect wheel.fire_next(due - (1 << each(0..57))) is none
  expect wheel.due_tick(handle) == due and wheel.cancel(handle) == 1
  expect fire_all(edit wheel, Int.max_value()).is_empty()
}

test "an old handle can't cancel the timers that reuse its record, even as that wears out" {
  var wheel = Wheel<Int>.new(1), old_handles = List<Handle>()
  is_cancelled = each(true, false)
  for n in 0..8 {
    if n == 2 { age(edit wheel.calendar) }
    handle = wheel.schedule_at(10, n)
    for stale in old_handles {
      expect stale != handle and wheel.due_tick(stale) is none and wheel.cancel(stale) is none
    }

    expect wheel.due_tick(handle) == 10
    expect (if is_cancelled { wheel.cancel(handle) } else { wheel.fire_next(10) }) == n
    expect wheel.cancel(handle) is none
    old_handles.push(handle)
  }

  expect wheel.records()[1].stamp.generation() == worn_out
}

test "a wheel whose records wear out agrees with a plain list" (seed: u32) {
  model.run_crowded(seed, (edit wheel) => age(edit wheel.calendar))
  model.run_interrupted(seed, (edit wheel) => age(edit wheel.calendar))
}

test "a save stays small once its records have worn out" (seed: u32) {
  peak = each(0, 1, 300)
  small_saves.check_sizes(seed, peak, (edit wheel) => age_first(edit wheel.calendar, peak))
}

test "a handle from a larger wheel finds nothing beyond this one's records" {
  var large = Wheel<Int>.new(50), small = Wheel<Int>.new(2)
  if each(true, false) { age(edit large.calendar) }
  for n in 0..50 { expect small.cancel(large.schedule_at(1, n)) is none }
}

test "a timer that's added during a firing fires in the same advance, even on the same tick" {
  var wheel = Wheel<Int>.new(1), fired = List<(Int, Int)>()
  delays = [0, 0, 1, 100_000, 0, 100_000]
  wheel.schedule_at(5, 0)
  wheel.advance_to(200_000, (edit timers, n) => {
    fired.push((timers.now, n))
    timers.schedule_after(delays[n], n + 1)  // The wheel has room, since n has left it.
  })

  expect fired == [(5, 0), (5, 1), (5, 2), (6, 3), (100_006, 4), (100_006, 5)]
  expect wheel.now == 200_000 and wheel.size == 1
}

test "hens that keep trying again at once don't hold up the feed that they're waiting for" {
  hen_count = each(1..=20)
  var wheel = Wheel<Text>.new(hen_count + 1), has_feed = false, tries = 0
  wheel.schedule_at(10, "feed")
  for _ in 0..hen_count { wheel.schedule_at(10, "hen") }
  wheel.advance_to(10, (edit timers, event) => {
    if event == "feed" { has_feed = true }
    if not has_feed {
      tries += 1
      expect tries <= hen_count
      timers.schedule_after(0, event)
    }
  })

  expect has_feed and wheel.size == 0
}

test "the first timer to fire can cancel the rest of its tick, but not itself" {
  var wheel = Wheel<Int>.new(20), fired = 0
  handles = List.filled_by(20, n => wheel.schedule_at(100_000, n))
  wheel.advance_to(100_000, (edit timers, event) => {
    fired += 1
    for n, handle in handles {
      expect timers.cancel(handle) == if n == event { none } else { some(n) }
    }
  })

  expect fired == 1
}

test "a firing can itself advance the clock, past where it was going" {
  var wheel = Wheel<Int>.new(3), inner = List<(Int, Int)>()
  for due in [10, 20, 40] { wheel.schedule_at(due, due) }
  wheel.advance_to(25, (edit timers, _) => inner.append(fire_all(edit timers, 30)))
  expect inner == [(20, 20)] and wheel.now == 30
  expect fire_all(edit wheel, 50) == [(40, 40)]
}

data Storm {}

test "a firing that fails loses no other timer" {
  var wheel = Wheel<Int>.new(3)
  for due in [10, 10, 20] { wheel.schedule_at(due, due) }
  expect wheel.advance_to(30, (edit _, _) => { fail Storm {} }) fails Storm {}
  expect wheel.now == 10
  expect fire_all(edit wheel, 30) == [(10, 10), (20, 20)]
}

test "a refusal says why" {
  expect Refusal.all.map(refusal => "{refusal}") == [
    "the timing wheel is at its capacity",
    "the timer's due tick has already passed",
    "the timer's due tick is too large for an Int",
  ]
}

test "an event may itself be none" {
  var wheel = Wheel<Int?>.new(1), fired = 0
  handle = wheel.schedule_at(1000, none)
  expect wheel.due_tick(handle) == 1000
  expect wheel.waiting().map(timer => timer.event is none) == [true]
  wheel.advance_to(1000, (edit _, _) => { fired += 1 })
  expect fired == 1
}

unique type Egg { weight: Int }

test "an event that can't be copied is moved in and out" {
  var wheel = Wheel<Egg>.new(2)
  handle = wheel.schedule_at(1000, Egg { weight: 50 })
  wheel.schedule_at(1000, Egg { weight: 60 })
  expect wheel.cancel(handle) is some(Egg { weight: 50 })
  expect wheel.fire_next(1000) is some(Egg { weight: 60 })
}

test "an event that can't be copied can be listed" {
  var wheel = Wheel<Egg>.new(3)
  cracked = wheel.schedule_at(10, Egg { weight: 50 })
  whole = wheel.schedule_at(1 << 40, Egg { weight: 60 })
  _ = wheel.cancel(cracked)
  listed = wheel.waiting().map(timer => (timer.handle, timer.due, timer.event.weight))
  expect listed == [(whole, 1 << 40, 60)]
}
