# wheel
A hierarchical timing wheel for games in which a million things are waiting: wheat to ripen, hens to get hungry, an orchard to fruit next year. Timers live in one array that's allocated at the start. Scheduling and cancelling take constant time.

Add it to your program with `stet add PATH/TO/THIS/FOLDER farm/wheel`, and then:

```stet
import farm/wheel { Wheel }

type Event = wheat_ripens | hen_is_hungry

fn main() {
  var timers = Wheel<Event>.new(capacity: 1_000_000)
  wheat = timers.schedule_after(500, :wheat_ripens)
  timers.schedule_after(60, :hen_is_hungry)

  // The closure is lent the wheel, so it can schedule and cancel.
  timers.advance_to(150, (edit farm, event) => {
    Console.print("{farm.now}: {event}")
    if event is :hen_is_hungry { farm.schedule_after(60, :hen_is_hungry) }
  })

  if timers.cancel(wheat) is not none { Console.print("The wheat was ploughed under.") }
}
```

demo/main.stet is a longer example. To try it, `stet build demo/main.stet -o tmp/demo && tmp/demo`.

| Call | What it does |
|-|-|
| `Wheel<T>.new(capacity, now = 0)` | Makes a wheel whose timers each hold an event of type T. |
| `schedule_at(due, event)`, `schedule_after(delay, event)` | Returns a `Handle`, or fails with `:full`, `:in_the_past` or `:beyond_last_tick`. |
| `cancel(handle)` | Returns the timer's event, or none if it has already fired or been cancelled. |
| `due_tick(handle)` | Returns the timer's due tick, or none if it has already fired or been cancelled. |
| `advance_to(until, fire)` | Moves the clock to `until`, and calls `fire` for each timer that's due. If `fire` fails, the clock stops at that tick and the other timers go on waiting. |
| `fire_next(until)` | Does the same one timer at a time, for a loop of your own. It returns none once the clock has reached `until`. |
| `now`, `size`, `capacity()`, `is_full()` | The clock, the number of waiting timers, and the room for them. |

- **Ticks** go from 0 to the largest Int, and you decide how long one is. No deadline in that range is too distant, and the clock jumps over empty stretches.
- **Within a tick,** timers don't fire in the order they were scheduled, but the same calls always give the same order.
- **A timer for the current tick** fires in the advance that's under way, or else in the next, before the clock moves on. So one that always schedules itself again with a delay of 0 never lets its advance end.
- **A timer that's firing** has already left the wheel. Its record is free for a new timer, and its handle finds nothing.
- **A handle** belongs to the wheel that it came from. In another wheel it may match some other timer.

## How it works, and how fast
There are seven wheels, one for each ten bits of a tick. A timer waits in the finest wheel that reaches as far as its delay, and cascades into a finer one when the clock gets to its slot. Most of the time goes to cache misses, so the design overlaps or avoids them:
- Each slot is 8 doubly linked lists, which are cascaded and fired side by side.
- A cancel fetches the timer's two neighbors, and leaves joining them to the next cancel or tick.
- A handle takes 8 bytes, and a timer takes 14 plus its optional event. That's 19 for an event such as `ripe(u32) | hungry(u32)`, and 20 for a record of a kind and a u32. The wheels take 198 KB in all.

Another 17 bytes a timer are allocated at the start for two rare cases: a delay of 2^27 ticks or more, and a record that has held about a million timers. They start as zeros, so the system normally gives them no real memory until they're used. They may take their full size if the program has already freed large lists, such as earlier wheels.

| On one core of a busy Xeon server | Time | Peak memory |
|-|-|-|
| bench/farm.stet in play: a million timers, 50 million firings and 10 million cancels, at a tick a frame | 5.3 s | 28 to 33 MB, with the game's handles |
| The same in fast-forward, at 60 ticks a frame | 4.3 s | The same |
| test/one_tick.stet: a million timers on one tick, a third cancelled and the rest cascading through every wheel | 70 ms | 42 MB |

That machine takes about half as long when it's quiet. bench/unusual.stet times tiny, idle and sparse wheels.

A slot cascades all at once, so an advance that reaches a crowded slot takes longer than the others. The slowest frame of the farm in test/million.stet takes about a millisecond.

## What's proved
These are proved of calls that return, for a wheel of Int events. "Waiting" means that `due_tick` finds the timer.
- Once a timer has stopped waiting, its handle cancels nothing, whatever is scheduled, cancelled or fired by `fire_next` later (proved.stet).
- `schedule_at` refuses exactly when the tick has passed or `is_full()` is true. A refusal from either way of scheduling changes nothing, and otherwise the timer is waiting for the tick that you asked for.
- `cancel` returns that timer's event and stops it waiting. Every other timer goes on waiting for the same tick.
- A timer stops waiting during `fire_next` only if that call returns its event.
- Scheduling, cancelling and `fire_next` never allocate, and nor does a whole frame of the farm in test/million.stet.
- The arithmetic that picks a timer's slot never picks one that comes due after the timer, and picks a finer wheel once the clock reaches a coarse slot.

## What's only tested
That the linked lists stay sound isn't proved, so neither is what depends on it: that each timer fires exactly once and on its due tick, that a cancelled one never fires, that scheduling disturbs no other timer, that advancing leaves the other timers' due ticks alone, that the clock stops at each slot in use, and that `is_full()` is true just when the wheel is at its capacity. tests/model.tests checks those against a plain list, with timers added and cancelled during firings, and three of the programs in test/ check the firings of a million timers. Constant time isn't proved either: scheduling has no loop, and cancelling has one over the seven wheels.

Indexes and sums that aren't proved safe are checked at run time.
