// Runs the wheel beside a plain list of timers, and checks its every answer against that list. The
// order within a round is free, so the list judges each firing instead of predicting it.

import random
import wheel { Handle, Wheel }

// A tick fires in rounds, and a timer that's added once one has begun is in the next.
type Timer { event: Int, due: Int, round: Int }

type Trial {
  capacity: Size,
  now: Int,
  waiting: List<Timer> = [],
  // Every handle that was ever given out. A timer's event is its position here.
  handles: List<Handle> = [],
  fired: List<Timer> = [],
  skips_reloads: Bool,
}

// A number of ticks near a power of two, since that's where wheels meet.
type Span { power: Power, offset: Offset }
type Power = Int where 0 <= it <= 62
type Offset = Int where -2 <= it <= 2

type Step =
  | schedule(Span)
  // This is for a tick on the clock, which may have passed.
  | schedule_at(Span)
  // This adds a timer to the tick of one that's waiting.
  | join(Size)
  // This counts back from the newest handle, whether or not its timer is still waiting.
  | cancel(Size)
  // This picks one of the timers that are due first, so it often finds their tick half fired.
  | cancel_soonest(Size)
  | list
  // This saves the wheel, and goes on with one that's loaded from the save.
  | reload
  | fire_next(Span)
  // The firings of an advance take turns at its reactions.
  | advance(Span, List<Reaction>)

// What a firing does. It can take any step, even another advance, and then it may fail.
type Reaction { steps: List<Step>, is_failure: Bool = false }

data Storm {}

fn Span.ticks(self) -> Int { (1 << @power) + @offset }

fn Trial.step(edit self, edit timers: Wheel<Int>, step: Step) {
  match step {
    :schedule(span) => @schedule(edit timers, span.ticks())
    :schedule_at(span) => @schedule_at(edit timers, span.ticks())
    :join(pick) => if @waiting.size > 0 {
      @schedule_at(edit timers, @waiting[pick % @waiting.size].due)
    }
    :cancel(back) => if @handles.size > 0 {
      @cancel(edit timers, @handles.size - 1 - back % @handles.size)
    }
    :cancel_soonest(pick) => if @waiting.map(timer => timer.due).min() is some(due) {
      soonest = @waiting.filter(timer => timer.due == due)
      @cancel(edit timers, soonest[pick % soonest.size].event)
    }
    :list => @check_listing(timers)
    :reload => if not @skips_reloads {
      timers = Wheel<Int>.load(timers.save(), @capacity) catch e { panic("{e}") }
    }
    // The clock ends at the largest Int.
    :fire_next(span) => @fire_next(edit timers, @now.saturating_add(span.ticks()))
    :advance(span, reactions) => @advance(edit timers, @now.saturating_add(span.ticks()), reactions)
  }

  expect timers.now == @now
  expect timers.size == @waiting.size and timers.is_full() == (@waiting.size == @capacity)
}

fn Trial.schedule(edit self, edit timers: Wheel<Int>, delay: Int) {
  event = @handles.size
  if delay < 0 {
    expect timers.schedule_after(delay, event) fails :in_the_past
  } else if delay > Int.max_value() - @now {
    expect timers.schedule_after(delay, event) fails :beyond_last_tick
  } else if @waiting.size == @capacity {
    expect timers.schedule_after(delay, event) fails :full
  } else {
    @add_timer(timers.schedule_after(delay, event), @now + delay)
  }
}

fn Trial.schedule_at(edit self, edit timers: Wheel<Int>, due: Int) {
  event = @handles.size
  if due < @now {
    expect timers.schedule_at(due, event) fails :in_the_past
  } else if @waiting.size == @capacity {
    expect timers.schedule_at(due, event) fails :full
  } else {
    @add_timer(timers.schedule_at(due, event), due)
  }
}

fn Trial.add_timer(edit self, handle: Handle, due: Int) {
  round = if @fired.last() is some(last) and last.due == due { last.round + 1 } else { 0 }
  @waiting.push(Timer { event: @handles.size, due, round })
  @handles.push(handle)
}

fn Trial.cancel(edit self, edit timers: Wheel<Int>, event: Int) {
  timer = @take_timer(event)
  expect timers.due_tick(@handles[event]) == timer?.due
  expect timers.cancel(@handles[event]) == timer?.event
}

fn Trial.take_timer(edit self, event: Int) -> Timer? {
  @waiting.remove(try @waiting.find_where(timer => timer.event == event))
}

fn Trial.fire_next(edit self, edit timers: Wheel<Int>, until: Int) {
  match timers.fire_next(until) {
    some(event) => @check_firing(timers, until, event)
    none => @check_arrival(timers, until)
  }
}

fn Trial.advance(edit self, edit timers: Wheel<Int>, until: Int, reactions: [Reaction]) {
  var firings = 0, has_failed = false
  timers.advance_to(until, (edit lent, event) => {
    expect not has_failed
    @check_firing(lent, until, event)
    firings += 1
    reaction = reactions.get(firings - 1) else return
    for step in reaction.steps { @step(edit lent, step) }
    has_failed = reaction.is_failure
    if has_failed { fail Storm {} }
  }) catch Storm {} {
    return @check_waiting(timers)
  }

  expect not has_failed
  @check_arrival(timers, until)
}

// Checks that a timer's firing was the next thing to happen.
fn Trial.check_firing(edit self, timers: Wheel<Int>, until: Int, event: Int) {
  timer = @take_timer(event) else panic("timer {event} fired when it wasn't waiting")
  expect timers.now == timer.due and @now <= timer.due <= until
  expect @waiting.all(other => (other.due, other.round) >= (timer.due, timer.round))
  expect timers.due_tick(@handles[event]) is none
  @now = timer.due
  @fired.push(timer)
}

// Checks that the clock has got to `until`, and has left no timer behind.
fn Trial.check_arrival(edit self, timers: Wheel<Int>, until: Int) {
  @now = max(@now, until)
  expect @waiting.all(timer => timer.due > until)
  @check_waiting(timers)
}

fn Trial.check_waiting(self, timers: Wheel<Int>) {
  expect timers.now == @now and timers.size == @waiting.size
  for timer in @waiting { expect timers.due_tick(@handles[timer.event]) == timer.due }
  @check_listing(timers)
}

fn Trial.check_listing(self, timers: Wheel<Int>) {
  var listed = timers.waiting().map(timer => (copy timer.event, Int(timer.due), timer.handle))
  listed.sort_by_int(timer => timer.0)
  expect listed == @waiting.map(timer => (timer.event, timer.due, @handles[timer.event]))
}

// The list can't say which handles or which order are right after a reload, so those are compared
// with a wheel that's never saved.
fn run_trial(capacity: Size, start: Int, steps: [Step], prepare: fn(edit Wheel<Int>)) {
  reloaded = play(Trial { capacity, now: start, skips_reloads: false }, steps, prepare)
  never_saved = play(Trial { capacity, now: start, skips_reloads: true }, steps, prepare)
  expect reloaded.handles == never_saved.handles and reloaded.fired == never_saved.fired
}

fn play(take trial: Trial, steps: [Step], prepare: fn(edit Wheel<Int>)) -> Trial {
  var timers = Wheel<Int>.new(trial.capacity, trial.now)
  prepare(edit timers)
  for step in steps { trial.step(edit timers, step) }

  // Whatever is left has to fire, and then every handle is stale.
  trial.advance(edit timers, Int.max_value(), [])
  for event in 0..trial.handles.size { trial.cancel(edit timers, event) }
  trial
}

test "the wheel agrees with a plain list" (start: wheel.Tick, steps: List<Step>) {
  run_trial(each(1, 3, 50), start, steps, (edit _) => {})
}

test "a long, crowded run agrees with a plain list" (seed: u32) {
  run_crowded(seed, (edit _) => {})
}

// Generated lists of steps are short, and seldom put many timers in one slot.
pub fn run_crowded(seed: u32, prepare: fn(edit Wheel<Int>)) {
  var rng = random.new(seed)
  top_power = [3, 13, 26, 40][rng.below(4)]
  steps = List.filled_by(1500, _ => {
    if rng.below(100) == 0 { return Step.reload }
    if rng.below(20) > 0 { return random_change(edit rng, top_power) }
    reactions = List.filled_by(10, _ => {
      Reaction { steps: List.filled_by(3, _ => random_change(edit rng, top_power)) }
    })

    :advance(random_span(edit rng, top_power - 1), reactions)
  })

  run_trial([10, 300][rng.below(2)], rng.below(1 << 50), steps, prepare)
}

test "a run that keeps stopping partway through a tick agrees with a plain list" (seed: u32) {
  run_interrupted(seed, (edit _) => {})
}

// Puts dozens of timers on each of a few ticks, so that they share lists. Those are then changed
// while they're half fired, between calls and from within firings.
pub fn run_interrupted(seed: u32, prepare: fn(edit Wheel<Int>)) {
  var rng = random.new(seed)
  top_power = [1, 11, 21, 40][rng.below(4)]
  steps = List.filled_by(1200, at => {
    if at % 200 >= 100 { return random_step(edit rng, top_power, depth: 2) }
    if at % 50 == 0 { :schedule(random_span(edit rng, top_power)) } else { :join(rng.below(200)) }
  })

  run_trial([40, 200][rng.below(2)], rng.below(1 << 50), steps, prepare)
}

// `depth` is how many advances may be under way at once.
fn random_step(edit rng: random.Rng, top_power: Int, depth: Int) -> Step {
  match rng.below(if depth > 0 { 11 } else { 10 }) {
    0 => random_change(edit rng, top_power)
    1 => :schedule(Span { power: 0, offset: -1 })  // This is for the current tick.
    2 => :join(rng.below(200))
    3..=5 => :cancel_soonest(rng.below(200))
    6..=8 => :fire_next(random_span(edit rng, top_power))
    9 => if rng.below(4) == 0 { :reload } else { :list }
    else => {
      span = random_span(edit rng, top_power)
      :advance(span, List.filled_by(8, _ => random_reaction(edit rng, top_power, depth - 1)))
    }
  }
}

fn random_reaction(edit rng: random.Rng, top_power: Int, depth: Int) -> Reaction {
  steps = List.filled_by(rng.below(4), _ => random_step(edit rng, top_power, depth))
  Reaction { steps, is_failure: rng.below(3) == 0 }
}

fn random_change(edit rng: random.Rng, top_power: Int) -> Step {
  if rng.below(3) > 0 {
    :schedule(random_span(edit rng, top_power))
  } else {
    :cancel(rng.below(60))
  }
}

fn random_span(edit rng: random.Rng, top_power: Int) -> Span {
  Span { power: rng.below(top_power + 1), offset: rng.below(5) - 2 }
}
