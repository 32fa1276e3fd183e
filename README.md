# wheel
This is a Stet package for games in which a million things are waiting: wheat to ripen, hens to get hungry, an orchard to fruit next year. You schedule a timer for each of them, with an event of your own type. As you advance the clock, you get each event back on the tick that it's due.

The timers live in one array that's allocated at the start, and scheduling or cancelling one takes constant time. A farm of a million timers gets through fifty million events in about five seconds. [DESIGN.md](DESIGN.md) explains how.

## A first game
With this package in a folder named `wheel`, run these commands from the folder above it:

```sh
stet new game tool empty
cd game
stet add ../wheel farm/wheel
```

Put this in the game's src/main.stet:

```stet
import farm/wheel { Wheel }

type Event = wheat_ripens | hen_is_hungry

fn main() {
  var timers = Wheel<Event>.new(capacity: 1_000_000)
  wheat = timers.schedule_after(500, :wheat_ripens)
  timers.schedule_after(60, :hen_is_hungry)

  // The closure is lent the wheel, so it can schedule and cancel.
  timers.advance_to(150, (edit farm, event) => {
    Console.print("{farm.now}: {event}")
    if event is :hen_is_hungry { farm.schedule_after(60, :hen_is_hungry) }
  })

  if timers.cancel(wheat) is not none { Console.print("The wheat was ploughed under.") }
}
```

Build and run it with `stet build && tmp/main`. The game prints:

```text
60: hen_is_hungry
120: hen_is_hungry
The wheat was ploughed under.
```

For a longer example, run `stet run demo/main.stet` in the package's folder.

## The calls
| Call | What it does |
|-|-|
| `Wheel<T>.new(capacity, now = 0)` | Makes a wheel whose timers each hold an event of type T. |
| `schedule_at(due, event)`, `schedule_after(delay, event)` | Returns a `Handle` for the new timer, or fails with `:in_the_past`, `:beyond_last_tick` or `:full`. |
| `cancel(handle)` | Returns the timer's event, or none if it has already fired or been cancelled. |
| `due_tick(handle)` | Returns the timer's due tick, or none if it has already fired or been cancelled. |
| `advance_to(until, fire)` | Moves the clock to `until`, and calls `fire` for each timer that's due. If `fire` fails, the clock stops at that tick and the other timers go on waiting. |
| `fire_next(until)` | Fires one timer and returns its event, or returns none once the clock has reached `until`. |
| `waiting()` | Lists each waiting timer's `handle`, `due` and borrowed `event`, in no particular order. It takes time in proportion to the capacity. |
| `now`, `size`, `capacity()`, `is_full()` | Give the clock, the number of waiting timers, and the room for them. |
| `handle.to_int()`, `Handle.from_int(number)` | Turn a handle into a number and back. |
| `save()`, `Wheel<T>.load(save, max_capacity)` | Turn a wheel into bytes and back. Read [Saving a game](#saving-a-game) first. |

You decide how long a tick is. Ticks go from 0 to the largest Int, and the clock jumps over empty stretches.

A tick's timers fire in rounds, and each round takes all that are due as it starts. They don't fire in the order that you scheduled them, but the same calls always give the same order. A timer that you add to the current tick fires before the clock moves on, after any round that's under way. So one that always schedules itself again with a delay of 0 never lets the advance end.

A timer that's firing has already left the wheel. Its room is free, and its handle finds nothing.

Use a handle only with the wheel that it came from. In another wheel, or in a copy, it may match some other timer.

A refused event is dropped. If yours can't be copied, check `is_full()` and the tick first.

A game that's built for another language can export every failure. Its `export fn` lists `Refusal` for scheduling, `TooDeep | UnreadableEvent` for saving and `BadSave` for loading, as in hosts/farm.stet.in.

## What's proved
`stet prove` shows that these rules hold from the moment that a wheel is made or loaded, at any capacity and after any calls.

- A timer fires exactly once, on its due tick, unless you cancel it first, and then it never fires. That holds even if a firing schedules, cancels, advances again or fails.
- Once a timer has fired or been cancelled, its handle finds nothing for good. No handle is given out twice, and one that's turned into a number comes back the same.
- Scheduling is refused just when the tick has passed, the tick is too large for an Int, or the wheel is full. You get the first of those reasons that applies, and the wheel is left as it was. Otherwise the new timer holds your event, and waits for the tick that you asked for.
- `size` goes up or down by one as each timer comes or goes, and the wheel is full just when that equals the capacity.
- Cancelling or firing a timer returns its own event, and cancelling one that has gone changes nothing. Scheduling, cancelling and firing disturb no other timer.
- The clock never goes back or passes a waiting timer. `fire_next` never moves it beyond `until`. Unless a firing fails, `advance_to` only returns once the clock has reached `until` and nothing is due by then.
- A listing shows each waiting timer once, with its own handle, due tick and event, and shows nothing else.
- Scheduling, cancelling and `fire_next` always end, and neither they nor a listing allocate. Scheduling and cancelling walk no list of timers.
- Cancelling, `due_tick`, `fire_next`, listing and `Handle.from_int` never panic. Scheduling can only panic while it numbers a handle.
- Whatever bytes you load, they're refused, or you get a wheel that keeps these rules and is within your limit on the capacity. If a wheel's own save loads, it has that wheel's capacity.
- Loading Int events always ends and never panics, so long as memory lasts.

The proofs are for Int events, and most are repeated for the event types in demo/, bench/ and test/. They cover this package's closures and not yours, but one of those stands for any firing that doesn't replace the whole wheel. They don't say that an advance ends, since a firing can keep adding timers.

## What's only tested
`stet test --scripts` checks the rest, partly by comparing the wheel with a plain list of timers. It needs python3.

- Within the [limits below](#limits-on-saving-and-loading), saving doesn't panic, and fails just when an event wouldn't load. Every save then loads and plays on as the original would, with the same timers and handles. So do saves from earlier versions of the package.
- Loading events other than Ints ends without a panic, within the same limits. That relies on Stet's `bytes`.
- A damaged save is noticed, and each bad save gets the right reason.
- A small farm makes a small save, and a bound on an event limits the memory that loading takes.
- Scheduling and cancelling take constant time. The proof only counts the links that they follow.
- Scheduling doesn't panic until the wheel runs out of handles. That takes at least 9 × 10^17 timers, which is 290 years at one every 10 ns.
- A tick fires in rounds, so new timers can't hold up an old one.
- A failed firing leaves the clock on its tick, and `advance_to` passes the failure on. A firing that schedules or cancels doesn't make the clock overshoot `until`.
- Other events work too, such as text, optionals, types that can't be copied and types that contain themselves. Stet may allocate to drop one of the last kind, as when scheduling refuses it.
- Every failure can be exported to other languages.

## Saving a game
A loaded wheel plays on exactly as the original would have, with the same firings in the same order, and the same new handles. You can save at any time, even within a firing or after one has failed. The timer that's firing has left, so it isn't saved.

```stet
import bytes { Bytes }
import farm/wheel { Handle, Wheel }

type Event = wheat_ripens | hen_is_hungry

// The game's own data can hold handles, and the wheel's save.
data SavedGame { wheat: Handle, timers: List<u8> }

// With `is_saved`, a later version of your game can upgrade these types (`stet doc HOW.migrate`).
Event is Bytes { is_saved = true }
SavedGame is Bytes { is_saved = true }

// Returns the bytes to store, as with `io.save`.
fn play_and_quit() -> List<u8> {
  var timers = Wheel<Event>.new(capacity: 1000)
  wheat = timers.schedule_after(500, :wheat_ripens)
  timers.schedule_after(60, :hen_is_hungry)
  timers.advance_to(100, (edit farm, event) => Console.print("{farm.now}: {event}"))
  bytes.encode(SavedGame { wheat, timers: timers.save() })
}

fn come_back(stored: [u8]) {
  game = bytes.try_decode<SavedGame>(stored) else return Console.print("That isn't a saved farm.")
  var timers = Wheel<Event>.load(game.timers, max_capacity: 1_000_000) catch reason {
    return Console.print("Your farm can't be loaded: {reason}.")
  }

  if timers.due_tick(game.wheat) is some(due) { Console.print("The wheat is due at {due}.") }
  timers.advance_to(1000, (edit farm, event) => Console.print("{farm.now}: {event}"))
}

fn main() { come_back(play_and_quit()) }
```

If you build that in place of the first game, it prints:

```text
60: hen_is_hungry
The wheat is due at 500.
500: wheat_ripens
```

An event type of your own needs a line for `Bytes`, but only if you save it. It can hold numbers, text, handles, and records, variants and lists of those.

A loaded wheel owns just the handles from before its save, and those that it gives out itself. So if you go back to a save, go back to its handles too. Stet's formats write a handle as a number that may be negative and may need all 64 bits, so don't pass it through a float, as JavaScript's JSON does.

A save's size follows the farm at its largest, and not the capacity. If you've never had more than N timers at once, and your events are a kind and a 32-bit number, it takes at most 200 + 50 × N bytes. Larger events add their own size, and those that share a `Frozen` value each save a copy.

### Which saves to keep
**If saving fails, keep your last good save.** It fails when an event wouldn't load, and it leaves the wheel as it was, so try again once that timer has fired or been cancelled. The reason is `TooDeep` if the event contains itself beyond the 256 levels that Stet can read. Otherwise it's `UnreadableEvent`, as for a `json.Tree` of over 100 levels, or a value that your own `from_stand_in` refuses.

**If loading fails, keep the save unless it's damaged,** and don't save over it. You can show any of these reasons to the player.

| Reason | What it means |
|-|-|
| `:damaged` | It isn't a save, or it was cut short, lengthened or altered. |
| `:newer` | It's from a later version of this package. |
| `:too_large` | Its capacity is above your `max_capacity`. Nothing was allocated. |
| `:unreadable_event` | An event can't be read as your type. Another version of your game, such as one with a new kind of animal, may load it whole. |

### Saves that a player could have edited
**Give `max_capacity`,** since there's no limit unless you do. A loaded wheel has its whole capacity, so a save of 50 bytes can ask for more memory than you have, which ends the game.

**Bound each list, map and set in your events,** since `max_capacity` doesn't cover what they hold. Without the `where` below, an edited save of 500 KB with one timer takes 2 GB. With it, that save is refused as `:unreadable_event`.

```stet
data Plot { soil: [Int; 512]? }
type Plots = List<Plot> where it.size <= 1000
data Survey is Bytes { plots: Plots }
```

That only bounds one event, so 1,000 of these surveys can still take 4 GB. To lower that, put a large optional field in a Box, as in `soil: Box<[Int; 512]>?`, so that an absent one takes 8 bytes.

**Refuse a save that's larger than any that your game writes,** before you load it. Apart from the wheel itself and what your own conversions build, loading takes memory in proportion to the save's size. So this also bounds text, and events that contain themselves.

**Don't trust what a loaded event holds,** such as an index. The checksum doesn't stop cheating, and a player who repairs it can load any farm that keeps the wheel's rules.

### Limits on saving and loading
If saving succeeds, the same game can load that save, and no version of the game calls it damaged. No bytes make loading panic or hang. Those promises have these limits:

- **Memory has to last,** so bound it as shown above.
- **An event that contains itself mustn't be wide.** A type is wide if its own fields take over 1,200 bytes, which is 150 Ints, and `stet check` then warns of it (deep-input). Saving or loading one may run out of stack and stop the game, and an edited save can nest it more deeply than you ever do. To reshape it, keep the wide part in a List or a Box. A narrower type that contains itself needs up to 1 MiB of stack, so mind the size of a host's threads.
  ```stet
  data WidePlan { grid: [Int; 65536], then: List<WidePlan> }  // This may stop the game.
  data Plan { grid: List<Int>, then: List<Plan> }             // This saves and loads.
  ```
- **Your own conversions have to end without a panic.** Loading runs any `where`, `from_stand_in`, `read` or `upgrade` of your events, and saving runs them too, since it reads each event back. It doesn't compare the two, so what your conversion leaves out is lost.
- **A `put_to` or `get_from` that you write by hand has to write or read one whole value.** A save doesn't mark where an event ends, so bytes that one version writes and another leaves unread look like damage.
- **A wheel that has used more than 9 × 10^17 handles still saves, but that save is refused as damaged.** Getting there takes 290 years of play, or a save that was edited to just below it.
