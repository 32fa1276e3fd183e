# Reviews

## 2027-01-06, at 218eda6
**I found no bug.** I tried the package from a separate game that added it with `stet add`, in optimized builds.

- **Play.** Twelve million random calls on 1,500 wheels agreed with a plain map of due ticks, and with a twin that was never loaded. They had 381,000 reloads, capacities from 0 to 5,000, records worn out by real use, many ties, and ticks at each wheel's edges and the last tick. Every save was within 200 + 50 × N bytes.
- **The largest farms.** A million timers with the widest ticks and numbers took 29.9 MB, and under 0.25 s to save or load, even when shuffled and all on one tick. After a billion firings at a capacity of twenty million, 900 timers took 35,788 of their 45,200 bytes.
- **Events.** Odd text, tuples, maps, handles and another wheel's save all came back. A nested event either came back or was refused by `save`. Old events were upgraded just once, even inside a list, tuple, optional or variant. A 10 MB text played as fast as one byte.
- **Forged saves.** Huge counts were refused at once. Those with odd turns or spare blocks loaded, fired every timer and saved again.
- **The examples.** The demo and both of README.md's programs ran, and the one that saves passed `stet release`.

### For the owner to decide
README.md or NOTES.md names each of these, so they aren't bugs, but they could hurt a user. I saw each one happen.

1. **With no `max_capacity`, a tiny save can end the game.** An empty farm's 41 bytes, edited to a capacity of 2^32 - 1, stopped the program as out of memory (I allowed it 4 GB). With a limit, they're refused as too large. This is NOTES.md's open question.
2. **After going back to a save, a later handle can cancel the wrong timer.** Save, schedule A, load that save, and schedule B. A's handle now cancels B, with no warning. Likewise, one new wheel's first handle cancels another's first timer.
3. **A good save from a later version of the game is called damaged.** Add a kind of event, save one, and load it with the earlier type. That gives `:damaged`, since `:newer` is only for the wheel's own format. A game that discards damaged saves would lose the farm after a rollback.
4. **A timer that always schedules itself with a delay of 0 hangs its advance.** The clock hadn't moved after ten million firings.
5. **A refused event isn't handed back,** so one that can't be copied is lost if the wheel is full.

The ticket's 40 MB for a million timers has one far exception. With every record worn out, which takes 10^12 timers, and the clock at 9 × 10^18, the save is 40.9 MB. I forged that state and didn't play to it. It's still within 200 + 50 × N.

## 2027-01-06, at 24b1841
**I found no bug.** I looked where the review above didn't, again from separate games.

- **Earlier versions.** One game imported today's package, the one that wrote version 1 (cb5ae26), and the one from before saving (5276272). In five million random steps on 1,000 sets of wheels, some with worn-out records, all three fired and cancelled alike, and the two that save gave the same handles. At 50,381 reloads, the version 1 save loaded and saved again as exactly today's bytes, today's was never larger, and the older package refused it as newer.
- **JavaScript and Wasm.** The first 30 of those games gave the same checksum of firings, handles and saves in native, JavaScript and Wasm builds.
- **More kinds of event.** Empty records and tuples, lists of empty records, optional handles and sets of them, u64, i128, floats, decimals, durations, boxes and a 160 KB array all came back. So did events that contain themselves and are up to 16 KB wide, at each depth until `save` refused them, natively and in Wasm. Forged counts inside an event were refused as damaged. Saving `Int??`, or an event that holds a `Refusal`, doesn't compile.
- **Upgrading a shipped game.** After `stet accept`, a game moved from the older package to today's and read its old save. It then changed the unit of a field inside an event. Stet refused to build it until both the event and that record had `is_saved`, and then saves of both versions gave the right value.
- **Other uses.** A firing that replaced its wheel with an earlier save played on from that save, in a released build. Two tasks each saved and loaded a wheel, and handles were read from CSV. Three million firings and cancels of text events on a loaded wheel added nothing to a sampled log of allocations. `stet prove deps` passed in the importing game.

### For the owner to decide
1. **A farm that was once large never saves small again.** I filled a wheel with a million timers and fired them all. Empty, it saves as 4,934,239 bytes, and the same after a reload. README.md says so and the ticket's bound allows it, but it's the size that the ticket complains of.

The ticket on saving (TICKET.md at eb0c086) has already settled gaps 2, 4 and 5 of the review above, in favor of today's behavior.

## 2027-01-07, at 85d1702
**I found one bug, which is rare but loses the whole farm.** I looked where the two reviews above didn't, from a separate game.

### The bug
**A save that succeeds can't be loaded, if an event holds a `json.Tree` over 100 levels deep.**

```stet
import bytes { Bytes }
import json
import farm/wheel { Wheel }

type Event = wheat | script(json.Tree)
Event is Bytes { is_saved = true }

fn main() {
  var tree = json.Tree.list([])
  for _ in 0..100 { tree = json.Tree.list([tree]) }
  var timers = Wheel<Event>.new(10)
  timers.schedule_at(5, :wheat)
  timers.schedule_at(9, :script(tree))
  Console.print("{Wheel<Event>.load(timers.save(), 10).size}")
}
```

- **The right answer** is to print 2, or for `save()` to fail with `TooDeep`, so that the game keeps its last good save. README.md says that `save()` fails for an event that's nested too deeply to be read back, and NOTES.md's rule 8 says that a saved farm plays on.
- **What it did:** `stet check` gave no warning, `save()` returned bytes, and `load` refused them as `:damaged`, so the wheat is lost too. A tree of 100 levels came back, and those of 101, 102, 200, 300 and 1,000 didn't. A game has to build such a tree or add levels to one, since reading JSON as a `Tree` stops at 100.

### What else I tried
- **Other nested events.** Those that contain themselves through a map, a tuple, a `Frozen` or a record with `is_saved` came back or were refused by `save`, at each depth below 400. A `json.RawJson` came back at all of those depths.
- **Using up a block of handles by real play.** In a wheel of capacity 215 million, I put 17 billion timers through one record, which then took a spare block. After a save and a load, the 37 old handles that I'd kept found nothing, and the next handle was the original's. I then filled that wheel, and the new timers all fired on time.
- **Rounds.** 450,000 random steps, with cancels and reloads, agreed with an exact model of which timers each round takes, natively and in JavaScript and Wasm. Handles that need all 64 bits came back from JSON in all three.
- **Tasks and hosts.** Eight tasks shared a wheel, firings waited and were cut short by deadlines, and a wheel was loaded in `tasks.isolated`, with no timer lost. Each event's `cleanup` ran just once, whether it was fired, cancelled, refused or dropped with its wheel. A wheel made at build time played like any other. Four Python threads with 64 KB stacks each played and reloaded a wheel, and agreed with a dictionary.
- **Time and memory.** Finding a timer by listing and then cancelling it was as fast among a million as among a thousand. A thousand good loads and a thousand that failed at the last event leaked nothing. A million scattered timers took 0.8 s to cascade and fire when forced into one lane, and 0.2 s in eight. Forged events with a million levels, or with maps of 200,000 evenly spaced keys, were refused or loaded at once.

### For the owner to decide
README.md only proves that loading never panics for Int events, and so long as memory lasts, but NOTES.md's rule 10 has no such exceptions. The first two items are in that gap.

1. **A wide event that contains itself can make `load` panic.** With `data Plan is Bytes { grid: [Int; 65536], then: List<Plan> }`, an event nested 70 deep saves, and loading that unedited save runs out of stack. One nested 60 deep loads. In Wasm tests it only took a 32 KB record, nested 126 deep through a `Box`. `stet check` does warn of such types (deep-input).
2. **`max_capacity` doesn't limit the memory that events take.** I gave an event a list of records that each have an optional 4 KB array. An edited save of 500 KB, with one timer and a capacity of 2, then took 1.9 GB to load with a limit of 1,000. README.md's advice on edited saves only mentions the capacity.
3. **Events that share a `Frozen` value each save a copy of it.** 100,000 timers that shared one 5 KB text saved as 502 MB. README.md does say that larger events add their own size.

I also noticed that an `export fn` can't fail with `wheel.BadSave`, since that type comes from a private module. A game that's called from Python has to catch it first.
