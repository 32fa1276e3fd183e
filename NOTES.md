# Notes

## Open questions
1. **Should saving fail once a wheel has used more than 9 × 10^17 handles?** Today it saves, and that save is refused as damaged. That was settled before rules 16 and 17, so I've kept it as one of README.md's limits. It takes 290 years of play, or an edited save. Failing instead would take one more reason for saving.
2. **Does rule 7 cover dropping an event that contains itself?** Stet may allocate to free a deeply nested value, and scheduling drops an event that it refuses. README.md says so.

## Rules that must always hold
1. A timer that I haven't cancelled fires exactly once, on its due tick, however far away that is and however I step the clock.
2. A timer that I've cancelled never fires, and cancelling it disturbs no other timer.
3. Both of those hold when I add or cancel timers while another is firing, even on the same tick. However many I add to a tick, they don't keep another timer from firing.
4. An old handle never cancels a newer timer, however often its record has been reused.
5. A full wheel refuses my request and loses none of its timers, and a wheel with room doesn't call itself full.
6. Scheduling and cancelling take a fixed number of steps, however many timers are waiting.
7. Once the wheel is made or loaded, it allocates nothing, except to save.
8. If I save and load, my farm plays on exactly as if I hadn't: the same firings in the same order and rounds, the same refusals and the same new handles. That holds whenever I save, even within a firing.
9. A handle from before the save never cancels any timer but its own. A number that isn't a waiting timer's is refused or finds nothing.
10. Whatever bytes I load, they're refused, or I get a wheel that keeps all of these rules. Loading never panics or hangs, within these limits:
    - The promise leaves out wide events that contain themselves, which are those whose own fields take over 1,200 bytes. Saving or loading one may stop the game. To reshape one, I keep its wide part in a List or a Box. A narrower one needs up to 1 MiB of stack.
    - My events' own conversions have to end without a panic.
    - Memory has to last. My limit on the capacity doesn't cover what events hold, so I bound that in their types, as README.md shows.
11. A save that's cut short, lengthened or has any one byte changed is refused.
12. Today's saves load in every later version of the package.
13. Listing shows each waiting timer once. Neither listing nor saving changes the wheel.
14. A small farm makes a small save, however much room its wheel has. If I've never had more than N timers at once, and my events are a kind and a 32-bit number, it takes at most 200 + 50 × N bytes, even after a billion firings.
15. A loaded wheel has all the room that the original had.
16. If saving succeeds, the same game can load that save, within README.md's limits. If an event can be written and not read back, saving fails with a reason that I can show, and the wheel is as it was.
17. A save that nobody has altered is never called damaged, whichever version of my game wrote it. If my game can't read one of its events, it's refused with a reason of its own. A reader or writer that I write by hand has to treat each event as one value.
18. Every reason that the package gives can be exported to another language.

## Other rules
- An advance to a tick that has passed does nothing, and isn't an error, since a firing may itself have advanced the clock further.
- If a request is both in the past and to a full wheel, it's refused as `:in_the_past`. If it's both beyond the last tick and to a full wheel, it's refused as `:beyond_last_tick`.
- A wheel's capacity is at most 2^32 - 1, since its links have 32 bits.
- A wheel never repeats a handle, so it panics if it runs out of them. That takes at least 9 × 10^17 timers, which is 290 years at one every 10 ns.
- A loaded wheel goes on from its save's count of handles. Even if the save was edited, it has at least 2 × 10^16 left.
- A save that says it has used more than 9 × 10^17 handles is refused as damaged, even if it came from a wheel that was edited to just below that and then played. Saving doesn't warn of it, so that's an exception to rules 16 and 17.
- Saves are written in version 2 of the format, which the package's earlier versions refuse as newer.
- A save with a wrong checksum is refused as damaged, whatever version or capacity it gives. Otherwise newer comes before too large, and that before an unreadable event or any other damage.
- Loading stops at the first fault that it meets. So an edited save with a repaired checksum may be refused for an unreadable event though it's damaged too, and it is if an event is missing or garbled.
- An edited save with a repaired checksum loads if it describes a sound wheel, even one that no play could have led to.
