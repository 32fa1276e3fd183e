// A year on a very small farm, where a tick is a minute.

import wheel { Wheel }

const hour = 60
const day = 24 * hour

type Event = wheat_ripens | barley_ripens | hen_is_hungry | orchard_fruits

fn say(now: Int, news: Str) {
  Console.print("day {now / day + 1}, {(now % day / hour).zero_pad(2)}:00  {news}")
}

fn main() {
  var timers = Wheel<Event>.new(capacity: 3)
  wheat = timers.schedule_after(10 * hour, :wheat_ripens)
  timers.schedule_after(7 * hour, :hen_is_hungry)
  timers.schedule_after(365 * day, :orchard_fruits)
  _ = timers.schedule_after(hour, :barley_ripens) catch e { say(timers.now, "No barley yet: {e}.") }

  timers.advance_to(400 * day, (edit farm, event) => {
    match event {
      :wheat_ripens => say(farm.now, "The wheat is ripe.")
      :barley_ripens => say(farm.now, "The barley is ripe.")
      :orchard_fruits => say(farm.now, "The orchard has fruit.")
      :hen_is_hungry => if farm.cancel(wheat) is none {
        // The barley has the wheat's record by now, but the old handle can't touch it.
        say(farm.now, "The hen is hungry, and finds no wheat.")
      } else {
        say(farm.now, "The hen is hungry, and eats the wheat. Barley is sown instead.")
        farm.schedule_after(7 * hour, :hen_is_hungry)
        farm.schedule_after(2 * day, :barley_ripens)
      }
    }
  })
}
