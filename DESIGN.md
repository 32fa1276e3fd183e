# How the wheel works, and how fast
README.md says how to use the package, and AGENTS.md says which file does what.

## The wheels
There are seven wheels, one for each ten bits of a tick. A timer waits in the finest wheel that reaches as far as its delay, and cascades into a finer one when the clock gets to its slot. Most of the time goes to cache misses, so the design overlaps or avoids them:
- Each slot is 8 doubly linked lists, which are cascaded and fired side by side.
- A cancel fetches the timer's two neighbors, and leaves joining them to the next cancel or tick.
- A handle takes 8 bytes, and a timer takes 14 plus its optional event. That's 19 for an event such as `ripe(u32) | hungry(u32)`, and 20 for a record of a kind and a u32. The wheels take 198 KB in all.

Another 17 bytes a timer are allocated at the start for two rare cases: a delay of 2^27 ticks or more, and a record that has held about a million timers. They start as zeros, so the system normally gives them no real memory until they're used. They may take their full size if the program has already freed large lists, such as earlier wheels.

## Speed
| On one core of a busy Xeon server | Time | Peak memory |
|-|-|-|
| bench/farm.stet in play: a million timers, 50 million firings and 10 million cancels, at a tick a frame | 5.3 s | 28 to 33 MB, with the game's handles |
| The same in fast-forward, at 60 ticks a frame | 4.3 s | The same |
| test/one_tick.stet: a million timers on one tick, a third cancelled and the rest cascading through every wheel | 70 ms | 42 MB |

That machine takes about half as long when it's quiet. bench/unusual.stet times tiny, idle and sparse wheels.

A slot cascades all at once, so an advance that reaches a crowded slot takes longer than the others. The slowest frame of the farm in test/million.stet takes about a millisecond, but a slot that holds a million timers takes about 20 ms.

A build keeps a run-time check on some indexes and sums, even where a proof shows that it can't fail.

## Saves
A save has each used record's generation, and the order of every list, but no links. Loading checks each timer and links it afresh. A million timers whose events are a kind and a u32 take about a quarter of a second to save or to load. Both also take time in proportion to the capacity: about 5 ms to save and 17 ms to load, for each million.

Records that have never held a timer are left out of a save. One that's free again takes 2 to 17 bytes, which keep its old handles from finding a new timer, so the size follows the farm at its largest. Age adds little else: at most 4 bytes whenever a record uses up a block of handles. A block lasts for 4 × 10^12 timers at a capacity of a million, and for over a billion at any capacity.

An empty farm takes about 50 bytes, 100 timers about 3 KB, and a million about 26 MB.
