// Times a game's farm of a million timers through fifty million firings, in two ways. Pass `play`
// or `fast_forward` to run just one of them.
//
// Every firing schedules that thing's next timer, and for every five firings a crop or a hen is
// cancelled and scheduled afresh. The game keeps a handle for each thing.

import random
import wheel { Handle, Wheel }

const firing_count = 50_000_000
pub const firings_per_cancel = 5

// Things are numbered in this order.
pub const crop_count = 600_000
pub const hen_count = 300_000
const tree_count = 100_000
pub const thing_count = crop_count + hen_count + tree_count

const minute = 60
const hour = 60 * minute
const day = 24 * hour

// Each kind's delays, in seconds.
pub table Kind | shortest: Int | longest: Int {
  crop         | 20 * minute   | 2 * hour
  hen          | 30            | 10 * minute
  tree         | day           | 7 * day
}

pub table Pace | ticks_per_second: Int | ticks_per_frame: Int {
  play         | 60                    | 1
  fast_forward | 1                     | minute
}

type Event { kind: Kind, number: u32 }

type Farm {
  ticks_per_second: Int,
  rng: random.Rng,
  handles: List<Handle> = [],
  fired: Int = 0,
  cancelled: Int = 0,
}

fn Farm.schedule(edit self, edit timers: Wheel<Event>, event: Event) -> Handle {
  kind = event.kind
  delay = @rng.between(kind.shortest * @ticks_per_second, kind.longest * @ticks_per_second)
  timers.schedule_after(delay, event) catch _ { panic("there's a record for each thing") }
}

fn Farm.fire(edit self, edit timers: Wheel<Event>, event: Event) {
  @handles[event.number] = @schedule(edit timers, event)
  @fired += 1

  if @fired % firings_per_cancel == 0 {
    number = @rng.below(crop_count + hen_count)
    cancelled = timers.cancel(@handles[number]) else panic("each thing always has a timer")
    @handles[number] = @schedule(edit timers, cancelled)
    @cancelled += 1
  }
}

pub fn kind_of(number: Int) -> Kind {
  if number < crop_count { :crop } else if number < crop_count + hen_count { :hen } else { :tree }
}

fn run(pace: Pace) {
  start = Clock.monotonic()
  var timers = Wheel<Event>.new(thing_count)
  var farm = Farm { ticks_per_second: pace.ticks_per_second, rng: random.new(1) }
  farm.handles.reserve_exact(thing_count)
  for number in 0..thing_count {
    event = Event { kind: kind_of(number), number: u32(number) }
    farm.handles.push(farm.schedule(edit timers, event))
  }

  while farm.fired < firing_count {
    until = timers.now + pace.ticks_per_frame
    timers.advance_to(until, (edit lent, event) => farm.fire(edit lent, event))
  }

  counts = "{farm.fired.with_commas()} fired and {farm.cancelled.with_commas()} cancelled"
  Console.print("{pace.name}: {counts} by tick {timers.now}, in {Clock.monotonic() - start}")
}

fn main() {
  for pace in Pace.all {
    if Env.args().all(name => name == pace.name) { run(pace) }
  }
}
