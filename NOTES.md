# Notes

## Open questions
1. **Does "loses nothing" cover the event that's refused?** Today it covers the timers in the wheel. A refused event is dropped, so one that can't be copied is gone, and its cleanup runs. Handing it back would change the failure type for every caller.
2. **Should a handle be safe in another wheel?** Today one that's kept from the last level's wheel, or from before a saved copy was put back, can cancel an unrelated timer. Telling wheels apart would take a larger handle, and an id from the caller.
3. **Is a slow frame acceptable when a crowded slot cascades?** With a million timers in one slot, one call takes about 20 ms, which is more than a frame at 60 a second. Spreading that work over earlier ticks would mean redesigning the cascade.
4. **Should an advance give up on a timer that always schedules itself again with a delay of 0?** Today that advance never ends, though the tick's other timers do fire. Putting such timers off to the next tick would end it, but they'd fire late.

## Rules that must always hold
1. A timer that I haven't cancelled fires exactly once, on its due tick, however far away that is and however I step the clock.
2. A timer that I've cancelled never fires, and cancelling it disturbs no other timer.
3. Both of those hold when I add or cancel timers while another is firing, even on the same tick. However many I add to a tick, they don't keep another timer from firing.
4. An old handle never cancels a newer timer, however often its record has been reused.
5. A full wheel refuses my request and loses nothing, and a wheel with room doesn't call itself full.
6. Scheduling and cancelling take a fixed number of steps, however many timers are waiting.
7. Once the wheel is made, it allocates nothing.

## Other rules
- An advance to a tick that has passed does nothing, and isn't an error, since a firing may itself have advanced the clock further.
- If a request is both in the past and to a full wheel, it's refused as `:in_the_past`. If it's both beyond the last tick and to a full wheel, it's refused as `:beyond_last_tick`.
- A wheel's capacity is at most 2^32 - 1, since its links have 32 bits.
- A wheel never repeats a handle, so it panics if it runs out of them. That takes at least 9 × 10^17 timers, which is 290 years at one every 10 ns.
