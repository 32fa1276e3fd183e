// This file is only here for its proofs. The package's users can't import it.

import ./wheel { Handle, Wheel }

// Each call that changes a wheel, apart from an advance, which takes a closure.
pub type Call = schedule_at(Int, Int) | schedule_after(Int, Int) | cancel(Handle) | fire_next(Int)

// Once a timer has stopped waiting, for any reason, its handle cancels nothing, whatever calls came
// before or after. Returns what that cancel returned, or none if it didn't get that far.
pub fn cancel_too_late(edit timers: Wheel<Int>, due: Int, before: [Call], after: [Call]) -> Int? {
  claim result is none

  handle = timers.schedule_at(due, 0) catch _ { return none }
  for call in before {
    invariant timers.has_issued(handle)

    make_call(edit timers, call)
  }

  if timers.due_tick(handle) is not none { return none }
  for call in after {
    invariant timers.has_ended(handle)

    make_call(edit timers, call)
  }

  timers.cancel(handle)
}

// Returns the event of the timer that the call fired, if there was one.
fn make_call(edit timers: Wheel<Int>, call: Call) -> ignorable Int? {
  match call {
    :schedule_at(due, event) => _ = timers.schedule_at(due, event) catch _ { return none }
    :schedule_after(delay, event) => _ = timers.schedule_after(delay, event) catch _ { return none }
    :cancel(handle) => timers.cancel(handle)
    :fire_next(until) => return timers.fire_next(until)
  }

  none
}

// The laws below follow one timer, which is told from the others by its event.
const watched = 0

// Any call that doesn't give a second timer that event.
pub type OtherCall = Call where not schedules(it, watched)

fn schedules(call: Call, event: Int) -> Bool {
  call is :schedule_at(_, scheduled) | :schedule_after(_, scheduled) and scheduled == event
}

// Anything that a game can do to a wheel. An advance's firings take turns at its reactions.
pub type Action = call(OtherCall) | advance_to(Int, List<Reaction>)

// What a firing does. It can take any action, even another advance, and then it may fail.
pub data Reaction { actions: List<Action>, is_failure: Bool }

data Storm {}

// What a game sees of one timer.
pub data Watch {
  handle: Handle,
  due: Int,
  // The clock's reading each time that the game was handed the timer's event.
  fired_at: List<Int> = [],
  // Whether the game called `cancel` on it before it had fired.
  is_cancelled: Bool = false,
}

// A timer fires exactly once, on its due tick, unless it's cancelled first, and then it never does.
// After that its handle finds nothing. This holds in any wheel, whatever is done to it between
// calls or from within firings.
pub fn watch_a_timer(edit timers: Wheel<Int>, due: Int, actions: [Action]) -> Watch? {
  proved require every handle: Handle { timers.event_of(handle) != watched }
  claim (result is none) == (due < old timers.now or (old timers).is_full())
  claim if result is some(watch) {
    watch.fired_at == if watch.is_cancelled { [] } else { [due] }
  }

  claim if result is some(watch) { timers.due_tick(watch.handle) is none }

  handle = timers.schedule_at(due, watched) catch _ { return none }
  var watch = Watch { handle, due }
  watch.take_actions(edit timers, actions)
  watch.advance(edit timers, due, [])
  watch
}

fn Watch.take_actions(edit self, edit timers: Wheel<Int>, actions: [Action]) {
  claim if (old self).is_right(old timers) { @is_right(timers) }
  claim @due == old @due

  for action in actions {
    invariant if (old self).is_right(old timers) { @is_right(timers) }
    invariant @due == old @due

    match action {
      :call(call) => {
        if call == :cancel(@handle) and @fired_at.is_empty() { @is_cancelled = true }
        if make_call(edit timers, call) is some(event) { @see_firing(timers, event) }
      }
      :advance_to(until, reactions) => @advance(edit timers, until, reactions)
    }
  }
}

fn Watch.advance(edit self, edit timers: Wheel<Int>, until: Int, reactions: [Reaction]) {
  claim if (old self).is_right(old timers) { @is_right(timers) }
  claim @due == old @due
  claim if reactions.is_empty() { timers.has_nothing_due_by(until) }

  var firings = 0
  timers.advance_to(until, (edit lent, event) => {
    @see_firing(lent, event)
    reaction = reactions.get(firings) else return
    firings += 1
    @take_actions(edit lent, reaction.actions)
    if reaction.is_failure { fail Storm {} }
  }) catch Storm {} {}
}

fn Watch.see_firing(edit self, timers: Wheel<Int>, event: Int) {
  if event == watched { @fired_at.push(timers.now) }
}

// Whether the timer is still waiting, or has gone for good in the way that the game saw.
spec fn Watch.is_right(self, timers: Wheel<Int>) -> Bool {
  (every other: Handle { other == @handle or timers.event_of(other) != watched })
    and if @fired_at.is_empty() and not @is_cancelled {
      timers.due_tick(@handle) == @due and timers.event_of(@handle) == watched
    } else {
      timers.has_ended(@handle) and @fired_at == if @is_cancelled { [] } else { [@due] }
    }
}

// An advance goes no further than it was asked to, unless a firing moves the clock itself.
pub fn advance_quietly(edit timers: Wheel<Int>, until: Int) {
  claim timers.now == max(old timers.now, until)

  timers.advance_to(until, (edit _, _) => {})
}

// A listing shows each waiting timer once, with its own due tick and event, and shows nothing else.
pub fn list_all(timers: Wheel<Int>) -> List<(Handle, Int, Int)> {
  claim every handle: Handle {
    result.count(timer => timer.0 == handle) == Int(timers.due_tick(handle) is not none)
  }

  claim every timer in result {
    timers.due_tick(timer.0) == timer.1 and timers.event_of(timer.0) == timer.2
  }

  var shown = List<(Handle, Int, Int)>()
  for next in timers.waiting() {
    invariant every handle: Handle {
      shown.count(timer => timer.0 == handle) + Int(_rest.will_show(handle))
        == Int(timers.due_tick(handle) is not none)
    }

    shown.push((next.handle, next.due, next.event))
  }

  shown
}

// No bytes make loading panic or hang. What it returns is a Wheel like any other, so it meets that
// type's claims, and all of the laws above hold for it. These two claims aren't on `load` itself,
// since they can't be proved of an event whose type contains itself.
pub fn load_any_bytes(save: [u8], max_capacity: Int) -> Wheel<Int> {
  claim never panics
  claim terminates

  Wheel<Int>.load(save, max_capacity)
}

// A loaded wheel has all the room that the original had, however little of it was in use.
pub fn save_and_load(timers: Wheel<Int>, max_capacity: Int) -> Wheel<Int> {
  claim if succeeds { result.capacity() == timers.capacity() <= max_capacity }

  Wheel<Int>.load(timers.save(), max_capacity)
}
