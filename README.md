# wheel
A hierarchical timing wheel for games in which a million things are waiting: wheat to ripen, hens to get hungry, an orchard to fruit next year. Timers live in one array that's allocated at the start. Scheduling and cancelling take constant time.

Add it to your program with `stet add PATH/TO/THIS/FOLDER farm/wheel`, and then:

```stet
import farm/wheel { Wheel }

type Event = wheat_ripens | hen_is_hungry

fn main() {
  var timers = Wheel<Event>.new(capacity: 1_000_000)
  wheat = timers.schedule_after(500, :wheat_ripens)
  timers.schedule_after(60, :hen_is_hungry)

  // The closure is lent the wheel, so it can schedule and cancel.
  timers.advance_to(150, (edit farm, event) => {
    Console.print("{farm.now}: {event}")
    if event is :hen_is_hungry { farm.schedule_after(60, :hen_is_hungry) }
  })

  if timers.cancel(wheat) is not none { Console.print("The wheat was ploughed under.") }
}
```

demo/main.stet is a longer example. To try it, `stet build demo/main.stet -o tmp/demo && tmp/demo`.

| Call | What it does |
|-|-|
| `Wheel<T>.new(capacity, now = 0)` | Makes a wheel whose timers each hold an event of type T. |
| `schedule_at(due, event)`, `schedule_after(delay, event)` | Returns a `Handle`, or fails with `:full`, `:in_the_past` or `:beyond_last_tick`. |
| `cancel(handle)` | Returns the timer's event, or none if it has already fired or been cancelled. |
| `due_tick(handle)` | Returns the timer's due tick, or none if it has already fired or been cancelled. |
| `advance_to(until, fire)` | Moves the clock to `until`, and calls `fire` for each timer that's due. If `fire` fails, the clock stops at that tick and the other timers go on waiting. |
| `fire_next(until)` | Does the same one timer at a time, for a loop of your own. It returns none once the clock has reached `until`. |
| `waiting()` | Lists each waiting timer once, in no particular order, with its `handle`, `due` and `event`: `for timer in timers.waiting() { … }`. It borrows the events, and takes time in proportion to the capacity. |
| `save()` | Returns the wheel as bytes, or fails with `UnreadableEvent` or `TooDeep`. |
| `Wheel<T>.load(save, max_capacity)` | Makes a wheel from those bytes, or fails with `:damaged`, `:newer`, `:too_large` or `:unreadable_event`. There's no limit unless you give one. |
| `handle.to_int()`, `Handle.from_int(number)` | Turn a handle into a number and back. A number that isn't a waiting timer's gives none, or a handle that finds nothing. |
| `now`, `size`, `capacity()`, `is_full()` | The clock, the number of waiting timers, and the room for them. |

- **Ticks** go from 0 to the largest Int, and you decide how long one is. No deadline in that range is too distant, and the clock jumps over empty stretches.
- **Within a tick,** timers fire in rounds, each of which takes all that are due as it starts. Within a round they don't fire in the order they were scheduled, but the same calls always give the same order.
- **A timer for the current tick** fires in the advance that's under way, or else in the next, before the clock moves on. If that tick has begun firing, the timer waits for its next round, so it can't hold up the timers that are already there. But one that always schedules itself again with a delay of 0 never lets its advance end.
- **A timer that's firing** has already left the wheel. Its record is free for a new timer, and its handle finds nothing.
- **A handle** belongs to the wheel that it came from. In another wheel it may match some other timer, and a copy counts as another wheel. A loaded wheel owns just the handles that were given out before its save, and those that it gives out itself. So if you replace a wheel or go back to a save, do the same with its handles.
- **A refused event is dropped.** If yours can't be copied, check `is_full()` and the tick first.
- **Every failure can be exported** to another language. Your `export fn` lists `Refusal` for scheduling, `TooDeep | UnreadableEvent` for saving and `BadSave` for loading, as in hosts/farm.stet.in.

## Saving a game
A loaded wheel plays on exactly as the original would have, with the same firings in the same order, and the same new handles.

```stet
import bytes { Bytes }
import farm/wheel { Handle, Wheel }

type Event = wheat_ripens | hen_is_hungry

// The game's own data can hold handles, and the wheel's save.
data SavedGame { wheat: Handle, timers: List<u8> }

// With `is_saved`, a later version of your game can upgrade these types (`stet doc HOW.migrate`).
Event is Bytes { is_saved = true }
SavedGame is Bytes { is_saved = true }

// Returns the bytes to store, as with `io.save`.
fn play_and_quit() -> List<u8> {
  var timers = Wheel<Event>.new(capacity: 1000)
  wheat = timers.schedule_after(500, :wheat_ripens)
  timers.schedule_after(60, :hen_is_hungry)
  timers.advance_to(100, (edit farm, event) => Console.print("{farm.now}: {event}"))
  bytes.encode(SavedGame { wheat, timers: timers.save() })
}

fn come_back(stored: [u8]) {
  game = bytes.try_decode<SavedGame>(stored) else return Console.print("That isn't a saved farm.")
  var timers = Wheel<Event>.load(game.timers, max_capacity: 1_000_000) catch reason {
    return Console.print("Your farm can't be loaded: {reason}.")
  }

  if timers.due_tick(game.wheat) is some(due) { Console.print("The wheat is due at {due}.") }
  timers.advance_to(1000, (edit farm, event) => Console.print("{farm.now}: {event}"))
}

fn main() { come_back(play_and_quit()) }
```

- **A save's size follows the farm,** and not the capacity. If a wheel has never had more than N timers at once, and its events are a kind and a 32-bit number, it saves in at most 200 + 50 × N bytes. Larger events add their own size, and those that share a `Frozen` value each save a copy. An empty farm takes about 50 bytes, 100 timers about 3 KB, and a million about 26 MB.
- **Events** of your own type need a line for `Bytes`, but only if you save them. They can hold numbers, text, handles, and records, variants and lists of those. A type that contains itself mustn't be wide (see the limits below).
- **Saving fails if an event wouldn't load,** with a reason that you can show. The wheel is left as it was, so keep your last good save, and try again once that timer has fired or been cancelled. The reason is `TooDeep` if the event's type contains itself, and it's nested beyond the 256 levels that Stet can read. Otherwise it's `UnreadableEvent`, as for a `json.Tree` of over 100 levels, or a value that your own `from_stand_in` refuses. To find that out, saving reads each event back. It doesn't compare the two, so what your conversion leaves out is lost.
- **You can save at any time,** even within a firing or after one has failed. The timer that's firing has left, so it isn't saved.
- **A bad save** fails with a `BadSave`, which you can show. It's `:damaged` if it isn't a save, or was cut short, lengthened or altered. It's `:newer` if it's in a later version of the format, and `:too_large` if its capacity is above your limit, which is checked before anything is allocated. After those, it's `:unreadable_event` if an event can't be read as your type.
- **Keep a save that's refused as `:unreadable_event`,** and don't save over it. Another version of your game, such as a later one with a new kind of animal, may load it whole. Keep one that's `:newer` or `:too_large` too.
- **Give `max_capacity` for any save that a player could have edited.** A loaded wheel has its whole capacity, so a save of 50 bytes can ask for more memory than you have, which ends the program. The limit doesn't cover what events hold, so bound that too, as shown below.
- **The checksum doesn't stop cheating.** A player who repairs it can load any farm that keeps the wheel's rules, so don't trust what its events hold, such as an index.
- **A handle** is written as its number in any of Stet's formats. That may be negative and may need all 64 bits, so don't pass it through a float, as JavaScript's JSON does.

### Limits on saving and loading
If saving succeeds, the same game can load that save, no version of it calls that save damaged, and no bytes make loading panic or hang. Those hold within these limits:
- **Memory has to last, and `max_capacity` doesn't cover what events hold.** One byte of a save can stand for a whole record in a list, with room for all of its optional fields. Without the `where` below, an edited save of 500 KB with one timer takes 2 GB. With it, that save is refused as `:unreadable_event` before its plots are allocated. So give such a bound to each list, map and set in your events.
  ```stet
  data Plot { soil: [Int; 512]? }
  type Plots = List<Plot> where it.size <= 1000
  data Survey is Bytes { plots: Plots }
  ```
  That bounds one event, and every timer may have the largest: 1,000 of these surveys still take 4 GB. To lower that, put a large optional field in a Box, as in `soil: Box<[Int; 512]>?`, so that an absent one takes 8 bytes. And before you load a save, refuse it if it's larger than any that your game writes. Apart from the wheel itself and what your own conversions build, loading takes memory in proportion to the save's size, so this also bounds text, and events that contain themselves.
- **Wide events that contain themselves are left out.** A type is wide if its own fields take over 1,200 bytes, which is 150 Ints, and `stet check` then warns of it (deep-input). Saving or loading such an event may run out of stack and stop the game, and an edited save can nest it more deeply than you ever do. The package can't tell how much stack is left. To reshape one, keep the wide part in a List or a Box, whose contents don't count. A narrower type that contains itself needs up to 1 MiB of stack, so mind the size of a host's threads.
  ```stet
  data WidePlan { grid: [Int; 65536], then: List<WidePlan> }  // This may stop the game.
  data Plan { grid: List<Int>, then: List<Plan> }             // This saves and loads.
  ```
- **Your own conversions have to end without a panic.** Loading runs any `where`, `from_stand_in`, `read` or `upgrade` of your events, and saving runs them too as it reads each event back.
- **A `put_to` or `get_from` that you write by hand has to write or read one whole value.** A save doesn't mark where an event ends, so bytes that one version writes and another leaves unread look like damage.
- **A wheel that has used more than 9 × 10^17 handles still saves, but that save is refused as damaged.** Getting there takes 290 years of play, or a save that was edited to just below it.

## How it works, and how fast
There are seven wheels, one for each ten bits of a tick. A timer waits in the finest wheel that reaches as far as its delay, and cascades into a finer one when the clock gets to its slot. Most of the time goes to cache misses, so the design overlaps or avoids them:
- Each slot is 8 doubly linked lists, which are cascaded and fired side by side.
- A cancel fetches the timer's two neighbors, and leaves joining them to the next cancel or tick.
- A handle takes 8 bytes, and a timer takes 14 plus its optional event. That's 19 for an event such as `ripe(u32) | hungry(u32)`, and 20 for a record of a kind and a u32. The wheels take 198 KB in all.

Another 17 bytes a timer are allocated at the start for two rare cases: a delay of 2^27 ticks or more, and a record that has held about a million timers. They start as zeros, so the system normally gives them no real memory until they're used. They may take their full size if the program has already freed large lists, such as earlier wheels.

| On one core of a busy Xeon server | Time | Peak memory |
|-|-|-|
| bench/farm.stet in play: a million timers, 50 million firings and 10 million cancels, at a tick a frame | 5.3 s | 28 to 33 MB, with the game's handles |
| The same in fast-forward, at 60 ticks a frame | 4.3 s | The same |
| test/one_tick.stet: a million timers on one tick, a third cancelled and the rest cascading through every wheel | 70 ms | 42 MB |

That machine takes about half as long when it's quiet. bench/unusual.stet times tiny, idle and sparse wheels.

A slot cascades all at once, so an advance that reaches a crowded slot takes longer than the others. The slowest frame of the farm in test/million.stet takes about a millisecond, but a slot that holds a million timers takes about 20 ms.

A save has each used record's generation, and the order of every list, but no links. Loading checks each timer and links it afresh. A million timers whose events are a kind and a u32 take about a quarter of a second to save or to load. Both also take time in proportion to the capacity: about 5 ms to save and 17 ms to load, for each million.

Records that have never held a timer are left out of a save. One that's free again takes 2 to 17 bytes, which keep its old handles from finding a new timer, so the size follows the farm at its largest. Age adds little else: at most 4 bytes whenever a record uses up a block of handles. A block lasts for 4 × 10^12 timers at a capacity of a million, and for over a billion at any capacity.

## What's proved
These hold for a wheel from the moment that it's made or loaded, after any sequence of calls, with any capacity and for every tick. That its timers and handles carry over a save and a load is only tested. "Waiting" means that `due_tick` finds the timer.
- **A timer fires exactly once, on its due tick, unless you cancel it first, and then it never fires.** That holds however you step the clock, and whatever a firing does through the wheel's calls: it may schedule, cancel, advance again or fail (`watch_a_timer` in proved.stet).
- **An old handle cancels nothing.** Once a timer has stopped waiting, its handle never finds another, and no handle is given out twice.
- **`is_full()` is true just when `size` is the capacity.** `size` starts at 0, and goes up or down by one as each timer starts or stops waiting.
- **Scheduling refuses just when** the tick has passed, is too large for an Int, or the wheel is full, and it gives the first of those reasons that applies. A refusal leaves the wheel as it was. Otherwise the new timer holds your event, and waits for the tick that you asked for.
- **`cancel`** returns that timer's event and stops it waiting. If it wasn't waiting, nothing changes.
- **`fire_next`** returns the event of one waiting timer, with the clock on that timer's due tick. It returns none only if nothing is due by `until`. The clock never goes back, never moves beyond `until`, and never passes a waiting timer.
- **Those calls disturb no other timer.** Each goes on waiting, with the same event and for the same tick.
- **`advance_to`,** unless a firing fails, doesn't return until the clock has reached `until` and nothing is due by then. With a closure that does nothing, it goes no further.
- **Scheduling, cancelling and `fire_next` always end, and never allocate.** Nor does a whole frame of the farm in test/million.stet allocate.
- **Cancelling, `due_tick` and `fire_next` never panic.** Scheduling can only panic while it numbers a handle. That it doesn't until the handles run out is only tested.
- **Scheduling and cancelling walk no list.** Each reads at most three links, and looks up the first timer of at most eight lists.
- **Whatever bytes you load, they're refused, or you get a wheel that keeps these rules from then on,** and whose capacity is within your limit.
- **If a wheel's save loads, it has that wheel's capacity.**
- **Loading Int events always ends and never panics,** so long as memory lasts.
- **A listing** shows each waiting timer once, with its own handle, due tick and event, and shows nothing else. It never allocates or panics.
- **A handle that's turned into a number comes back the same,** and no number makes `from_int` panic.

Saving and listing only borrow the wheel, so the compiler doesn't let them change it.

The proofs rest on a claim on `Wheel` itself, which every call has to keep: the linked lists are sound, and each timer waits where the clock will find it on its due tick.

### Where the proofs stop
- They're for Int events, and most are made again for the event types in demo/, bench/ and test/. The code never looks inside an event. Text, optional events and those that can't be copied are only tested. So are events that contain themselves, and Stet may allocate to drop a deeply nested one, as it does when scheduling is refused.
- `advance_to` is proved for this package's closures, and not for yours. But the one in proved.stet stands for any firing, since it schedules, cancels, advances and fails in any order. An advance isn't proved to end, since a firing can keep adding timers. A closure that replaces the whole wheel isn't covered.
- They say nothing about a handle that's used in another wheel.
- They don't say that saving ends without a panic, or that any save loads.
- That loading ends and never panics is only proved for Int events. Others rely on Stet's `bytes` (`stet doc BYTES.untrusted`), within the limits on saving and loading above.

## What's only tested
- **That every save loads, and plays on as the original would,** so that no timer is lost, and each handle from before the save finds its own timer or none. tests/model.tests reloads at random moments, even within firings, and compares every firing and handle with a wheel that's never saved. test/saved_farm.stet does that for a million timers, and checks the save's size and speed. tests/old_saves.tests keeps saves that later versions have to load.
- **That saving fails just when an event wouldn't load.** Each event is read back on every save. tests/unreadable_events.tests draws farms whose events can't be read in seven different ways.
- **A save's size.** tests/small_saves.tests checks it as farms grow and shrink, with the widest ticks and numbers, and wheel.tests does the same with worn-out records. test/small_farm.stet checks it at a capacity of twenty million, and after ten million firings, or a billion if you ask.
- **That a bad save is noticed, and gets the right reason.** tests/saving.tests tries every cut and every change to one byte of a save. tests/edited.tests repairs the checksums, and plays whatever loads. tests/game_versions.tests loads unaltered saves as other types of event, and fails if one is called damaged.
- **That a bound on an event saves the memory.** test/edited_survey.stet loads the edited survey above, and fails if it takes 100 MB.
- **That every failure can be exported.** test/exported.sh checks a game for each language, and calls it from Python.
- **Constant time.** The proof counts links, and wouldn't notice some other loop, such as a search of the records. test/constant_time.stet fails if scheduling and cancelling are 20 times slower among a million timers on one tick than among a thousand, whether that tick is distant, cascaded or half fired.
- **That scheduling doesn't panic** until the handles run out, which takes at least 9 × 10^17 timers (serials.tests and test/one_record.stet). Running out is checked at run time. A save that says it has used more than that is refused, so an edited one can't bring the panic near.
- **That a tick fires in rounds.** The proofs let timers on one tick fire in any order, so they'd allow endless new ones to hold up an old one. tests/fairness.tests keeps adding to a tick, and fails if any timer is held up.
- **That a failed firing leaves the clock on its tick,** and that `advance_to` passes the failure on.
- **That a firing which schedules or cancels doesn't make an advance overshoot** `until`.

tests/model.tests checks those last three, and what the calls return, against a plain list. It stops partway through crowded ticks, fails firings and advances from within them. Three of the programs in test/ check the firings of a million timers.

A build keeps a run-time check on some indexes and sums, even where a proof shows that it can't fail.
