// Runs the wheel beside a plain list of timers, and checks its every answer against that list. The
// order within a tick is free, so the list judges each firing instead of predicting it.

import random
import wheel { Handle, Wheel }

type Timer { event: Int, due: Int }

type Trial {
  capacity: Size,
  now: Int,
  waiting: List<Timer> = [],
  // Every handle that was ever given out. A timer's event is its position here.
  handles: List<Handle> = [],
}

// A number of ticks near a power of two, since that's where wheels meet.
type Span { power: Power, offset: Offset }
type Power = Int where 0 <= it <= 62
type Offset = Int where -2 <= it <= 2

// A cancel counts back from the newest handle, whether or not its timer is still waiting.
type Change = schedule(Span) | cancel(Size)

// The firings of an advance take turns at its lists of changes.
type Step = change(Change) | advance(Span, List<List<Change>>)

fn Span.ticks(self) -> Int { (1 << @power) + @offset }

fn Trial.change(edit self, edit timers: Wheel<Int>, change: Change) {
  match change {
    :schedule(span) => @schedule(edit timers, span.ticks())
    :cancel(back) => if @handles.size > 0 {
      @cancel(edit timers, @handles.size - 1 - back % @handles.size)
    }
  }

  expect timers.size == @waiting.size and timers.is_full() == (@waiting.size == @capacity)
}

fn Trial.schedule(edit self, edit timers: Wheel<Int>, delay: Int) {
  event = @handles.size
  if delay < 0 {
    expect timers.schedule_after(delay, event) fails :in_the_past
  } else if delay > Int.max_value() - @now {
    expect timers.schedule_after(delay, event) fails :beyond_last_tick
  } else if @waiting.size == @capacity {
    expect timers.schedule_after(delay, event) fails :full
  } else {
    @handles.push(timers.schedule_after(delay, event))
    @waiting.push(Timer { event, due: @now + delay })
  }
}

fn Trial.cancel(edit self, edit timers: Wheel<Int>, event: Int) {
  timer = @take_timer(event)
  expect timers.due_tick(@handles[event]) == timer?.due
  expect timers.cancel(@handles[event]) == timer?.event
}

fn Trial.take_timer(edit self, event: Int) -> Timer? {
  @waiting.remove(try @waiting.find_where(timer => timer.event == event))
}

fn Trial.advance(edit self, edit timers: Wheel<Int>, until: Int, reactions: [List<Change>]) {
  var firings = 0
  timers.advance_to(until, (edit lent, event) => {
    timer = @take_timer(event) else panic("timer {event} fired when it wasn't waiting")
    expect lent.now == timer.due and @now <= timer.due <= until
    expect @waiting.all(other => other.due >= timer.due)
    @now = timer.due

    if reactions.get(firings) is some(changes) {
      for change in changes { @change(edit lent, change) }
    }

    firings += 1
  })

  @now = max(@now, until)
  expect timers.now == @now and timers.size == @waiting.size
  for timer in @waiting {
    expect timer.due > until and timers.due_tick(@handles[timer.event]) == timer.due
  }
}

fn run_trial(capacity: Size, start: Int, steps: [Step], prepare: fn(edit Wheel<Int>)) {
  var timers = Wheel<Int>.new(capacity, start), trial = Trial { capacity, now: start }
  prepare(edit timers)
  for step in steps {
    match step {
      :change(change) => trial.change(edit timers, change)
      :advance(span, reactions) => {
        // The clock ends at the largest Int.
        trial.advance(edit timers, trial.now.saturating_add(span.ticks()), reactions)
      }
    }
  }

  // Whatever is left has to fire, and then every handle is stale.
  trial.advance(edit timers, Int.max_value(), [])
  for event in 0..trial.handles.size { trial.cancel(edit timers, event) }
}

test "the wheel agrees with a plain list" (start: wheel.Tick, steps: List<Step>) {
  run_trial(each(1, 3, 50), start, steps, (edit _) => {})
}

test "a long, crowded run agrees with a plain list" (seed: u32) {
  run_crowded(seed, (edit _) => {})
}

// Generated lists of steps are short, and seldom put many timers in one slot.
pub fn run_crowded(seed: u32, prepare: fn(edit Wheel<Int>)) {
  var rng = random.new(seed)
  top_power = [3, 13, 26, 40][rng.below(4)]
  steps = List.filled_by(1500, _ => {
    if rng.below(20) > 0 { return Step.change(random_change(edit rng, top_power)) }
    reactions = List.filled_by(10, _ => List.filled_by(3, _ => random_change(edit rng, top_power)))
    :advance(random_span(edit rng, top_power - 1), reactions)
  })

  run_trial([10, 300][rng.below(2)], rng.below(1 << 50), steps, prepare)
}

fn random_change(edit rng: random.Rng, top_power: Int) -> Change {
  if rng.below(3) > 0 {
    :schedule(random_span(edit rng, top_power))
  } else {
    :cancel(rng.below(60))
  }
}

fn random_span(edit rng: random.Rng, top_power: Int) -> Span {
  Span { power: rng.below(top_power + 1), offset: rng.below(5) - 2 }
}
