// Runs a made-up farm of a million timers through fifty million events, and says how long it took.
// A tick is a second, and the game advances a minute in each frame. The wheel is always full.
//
// It fails unless every timer that wasn't cancelled fired once, on its due tick.

import random
import wheel { Handle, Wheel }
import ../tests/support/rules { check }

const plot_count = 600_000
const hen_count = 300_000
const tree_count = 100_000
const event_count = 50_000_000

const minute = 60
const hour = 60 * minute
const day = 24 * hour

type Event = ripe(u32) | hungry(u32) | fruit(u32)

type Farm {
  rng: random.Rng,
  // The timer of each plot's crop.
  crops: List<Handle> = [],
  fired: Int = 0,
  cancelled: Int = 0,
  // A fingerprint of each timer is added when it's scheduled, and subtracted when it ends.
  balance: u64 = 0,
}

fn fingerprint(event: Event, due: Int) -> u64 {
  thing = match event {
    :ripe(plot) => u64(plot)
    :hungry(hen) => u64(hen) + plot_count
    :fruit(tree) => u64(tree) + plot_count + hen_count
  }

  mixed = ((thing << 40) ^ u64(due)) *% 0x9e37_79b9_7f4a_7c15
  (mixed ^ (mixed >> 32)) *% 0x9e37_79b9_7f4a_7c15
}

fn Farm.schedule(edit self, edit timers: Wheel<Event>, event: Event) -> ignorable Handle {
  delay = match event {
    :ripe(_) => day + @rng.below(2 * day)
    :hungry(_) => 10 * minute + @rng.below(8 * hour)
    :fruit(_) => 350 * day + @rng.below(30 * day)
  }

  @balance = @balance +% fingerprint(event, timers.now + delay)
  timers.schedule_after(delay, event) catch _ { panic("there's a record for each thing") }
}

fn Farm.fire(edit self, edit timers: Wheel<Event>, event: Event) {
  @fired += 1
  @balance = @balance -% fingerprint(event, timers.now)
  handle = @schedule(edit timers, event)
  if event is :ripe(plot) { @crops[plot] = handle }

  // One hungry hen in eight eats a crop, which is sown again.
  if event is :hungry(_) and @rng.below(8) == 0 {
    plot = @rng.below(plot_count)
    crop = @crops[plot]
    due = timers.due_tick(crop) else panic("a plot always has a crop")
    eaten = timers.cancel(crop) else panic("a plot always has a crop")
    @cancelled += 1
    @balance = @balance -% fingerprint(eaten, due)
    @crops[plot] = @schedule(edit timers, eaten)
  }
}

fn Farm.run_frame(edit self, edit timers: Wheel<Event>) {
  claim never allocates

  timers.advance_to(timers.now + minute, (edit lent, event) => @fire(edit lent, event))
}

fn main() {
  var timers = Wheel<Event>.new(plot_count + hen_count + tree_count)
  var farm = Farm { rng: random.new(1) }
  for plot in 0..plot_count {
    farm.crops.push(farm.schedule(edit timers, :ripe(u32(plot))))
  }

  for hen in 0..hen_count { farm.schedule(edit timers, :hungry(u32(hen))) }
  for tree in 0..tree_count { farm.schedule(edit timers, :fruit(u32(tree))) }

  start = Clock.monotonic()
  var slowest_frame = 0s
  while farm.fired < event_count {
    frame_start = Clock.monotonic()
    farm.run_frame(edit timers)
    slowest_frame = max(slowest_frame, Clock.monotonic() - frame_start)
  }

  elapsed = Clock.monotonic() - start
  Console.print("{farm.fired.with_commas()} fired and {farm.cancelled.with_commas()} cancelled")
  Console.print("{timers.now / day} days took {elapsed}, and the slowest frame {slowest_frame}")

  // The rest fire without being replaced, including the orchards'.
  var left = 0
  while timers.fire_next(Int.max_value()) is some(event) {
    left += 1
    farm.balance = farm.balance -% fingerprint(event, timers.now)
  }

  check(left == timers.capacity(), "each thing has one timer left")
  check(farm.balance == 0, "each timer that isn't cancelled fires once, on its due tick")
}
