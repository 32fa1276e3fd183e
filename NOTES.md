# Notes

## Open questions
There are none.

## Rules that must always hold
1. A timer fires exactly once, on its due tick, unless I cancel it first, and then it never fires. That holds however far away the tick is, however I step the clock, and whatever other timers I add or cancel, even from within a firing on the same tick.
2. However many timers I add to a tick, they don't keep another timer from firing.
3. A handle never cancels any timer but its own, however often its record has been reused, and even after a save and a load. A number that isn't a waiting timer's is refused or finds nothing.
4. A full wheel refuses my request and loses none of its timers, and a wheel with room doesn't call itself full.
5. Scheduling and cancelling take a fixed number of steps, however many timers are waiting.
6. Once the wheel is made or loaded, it allocates nothing, except to save.
    - This doesn't cover dropping an event that contains itself, as scheduling does when it refuses one. Stet may allocate to free a deeply nested value.
7. Listing shows each waiting timer once. Neither listing nor saving changes the wheel, even if saving fails.
8. If I save and load, my farm plays on exactly as if I hadn't: the same room, the same firings in the same order and rounds, the same refusals and the same new handles. That holds whenever I save, even within a firing.
9. A save that nobody has altered isn't lost. The game that wrote it can load it, within rule 11's limits, with this or any later version of the package. No version of my game calls it damaged, and one that can't read an event refuses it with a reason of its own. If an event can be written and not read back, saving fails instead, with a reason that I can show.
    - A wheel that has used more than 9 × 10^17 handles still saves, with no warning, and that save is refused as damaged. That's so even if the wheel came from a save that was edited to just below that count.
    - A reader or writer that I write by hand has to treat each event as one whole value.
10. A save that's cut short, lengthened or has any one byte changed is refused.
11. Whatever bytes I load, they're refused, or I get a wheel that keeps all of these rules. Loading never panics or hangs, within these limits, which README.md shows how to keep to:
    - An event that contains itself mustn't be wide, with over 1,200 bytes in its own fields, or saving or loading it may stop the game. A narrower one needs up to 1 MiB of stack.
    - My events' own conversions have to end without a panic.
    - Memory has to last. My limit on the capacity doesn't cover what events hold.
12. A small farm makes a small save, however much room its wheel has. If I've never had more than N timers at once, and my events are a kind and a 32-bit number, it takes at most 200 + 50 × N bytes, even after a billion firings.
13. Every reason that the package gives can be exported to another language.

## Other rules
- An advance to a tick that has passed does nothing, and isn't an error, since a firing may itself have advanced the clock further.
- A wheel's capacity is at most 2^32 - 1, since its links have 32 bits.
- A loaded wheel goes on from its save's count of handles. Even if the save was edited, it has at least 2 × 10^16 left.
- Saves are written in version 2 of the format, which the package's earlier versions refuse as newer.
- Loading stops at the first fault that it meets. A wrong checksum comes first, whatever version or capacity the save gives, then a newer version, then too large a capacity, and then the contents in order. So an edited save with a repaired checksum may be refused for an unreadable event though it's damaged too, and it is if an event is missing or garbled.
