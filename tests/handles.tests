// Handles as numbers, and in a game's own data.

import bytes { Bytes }
import json { Json }
import wheel { Handle, Wheel }

test "a handle that's turned into a number and back finds its timer" {
  var timers = Wheel<Text>.new(2)
  timers.schedule_at(160, "hen")
  number = timers.schedule_at(600, "wheat").to_int()
  expect timers.cancel(try Handle.from_int(number)) == "wheat"
}

test "any other number is refused or finds nothing" (drawn: Int) {
  var timers = Wheel<Text>.new(2)
  wheat = timers.schedule_at(600, "wheat").to_int()
  nearby: List<Int> = [wheat - 1, wheat + 1, wheat + (1 << 32), -wheat, ~wheat]
  for number in nearby + [drawn, 0, 1, -1, Int.max_value(), Int.min_value()] {
    if number != wheat and Handle.from_int(number) is some(handle) {
      expect timers.due_tick(handle) is none and timers.cancel(handle) is none
    }
  }
}

data Plot is Bytes, Json { crop: Handle }

test "a handle can be saved in the game's own data" {
  var timers = Wheel<Text>.new(1)
  plot = Plot { crop: timers.schedule_at(600, "wheat") }
  expect bytes.try_decode<Plot>(bytes.encode(plot)) == plot
  expect bytes.try_decode<Handle>(bytes.encode(plot.crop)) == plot.crop
  expect json.encode(plot) == `{"crop":4294967297}`
  expect json.try_decode<Plot>(`{"crop":4294967297}`) == plot
  expect json.try_decode<Plot>(`{"crop":9223372036854775807}`) is none
}
