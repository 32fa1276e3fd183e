# Reviews

## 2027-01-06, at 218eda6
**I found no bug.** I tried the package from a separate game that added it with `stet add`, in optimized builds.

- **Play.** Twelve million random calls on 1,500 wheels agreed with a plain map of due ticks, and with a twin that was never loaded. They had 381,000 reloads, capacities from 0 to 5,000, records worn out by real use, many ties, and ticks at each wheel's edges and the last tick. Every save was within 200 + 50 × N bytes.
- **The largest farms.** A million timers with the widest ticks and numbers took 29.9 MB, and under 0.25 s to save or load, even when shuffled and all on one tick. After a billion firings at a capacity of twenty million, 900 timers took 35,788 of their 45,200 bytes.
- **Events.** Odd text, tuples, maps, handles and another wheel's save all came back. A nested event either came back or was refused by `save`. Old events were upgraded just once, even inside a list, tuple, optional or variant. A 10 MB text played as fast as one byte.
- **Forged saves.** Huge counts were refused at once. Those with odd turns or spare blocks loaded, fired every timer and saved again.
- **The examples.** The demo and both of README.md's programs ran, and the one that saves passed `stet release`.

### For the owner to decide
README.md or NOTES.md names each of these, so they aren't bugs, but they could hurt a user. I saw each one happen.

1. **With no `max_capacity`, a tiny save can end the game.** An empty farm's 41 bytes, edited to a capacity of 2^32 - 1, stopped the program as out of memory (I allowed it 4 GB). With a limit, they're refused as too large. This is NOTES.md's open question.
2. **After going back to a save, a later handle can cancel the wrong timer.** Save, schedule A, load that save, and schedule B. A's handle now cancels B, with no warning. Likewise, one new wheel's first handle cancels another's first timer.
3. **A good save from a later version of the game is called damaged.** Add a kind of event, save one, and load it with the earlier type. That gives `:damaged`, since `:newer` is only for the wheel's own format. A game that discards damaged saves would lose the farm after a rollback.
4. **A timer that always schedules itself with a delay of 0 hangs its advance.** The clock hadn't moved after ten million firings.
5. **A refused event isn't handed back,** so one that can't be copied is lost if the wheel is full.

The ticket's 40 MB for a million timers has one far exception. With every record worn out, which takes 10^12 timers, and the clock at 9 × 10^18, the save is 40.9 MB. I forged that state and didn't play to it. It's still within 200 + 50 × N.
