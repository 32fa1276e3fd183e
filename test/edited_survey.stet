// Loads a small edited save whose one event asks for 2 GB, in a game that bounds its events as
// README.md shows.
//
// It fails unless that save is refused for its event, in under 100 MB.

import bytes { Bytes }
import unix { Process }
import wheel { Wheel }
import ../tests/support/checksum { with_checksum, without_checksum }
import ../tests/support/rules { Broken, check }

data Plot { soil: [Int; 512]? }
type Plots = List<Plot> where it.size <= 1000
data Survey is Bytes { plots: Plots }

// With no soil, these have the same bytes as a survey's, and take little memory to forge.
data ForgedPlot { soil: Int? }
data ForgedSurvey is Bytes { plots: List<ForgedPlot> }

// Saves one empty survey, edits it to have this many plots, and repairs the checksum.
fn edited_save(plot_count: Int) -> List<u8> {
  empty = Survey { plots: [] }
  var timers = Wheel<Survey>.new(2)
  timers.schedule_at(5, empty)
  var edited = copy without_checksum(timers.save())
  edited.truncate(edited.size - bytes.encode(empty).size)

  plots = List.filled(plot_count, ForgedPlot { soil: none })
  bytes.encode_to(ForgedSurvey { plots }, edit edited)
  with_checksum(edited)
}

fn is_unreadable(save: [u8]) -> Bool {
  _ = Wheel<Survey>.load(save, max_capacity: 1000) catch :unreadable_event { return true }
  false
}

fn main() {
  check(not is_unreadable(edited_save(1000)), "a survey may have 1,000 plots")
  check(is_unreadable(edited_save(1001)), "a survey of 1,001 plots is refused")
  check(is_unreadable(edited_save(500_000)), "a survey of 500,000 plots is refused")

  :ok(_, _, peak) = Process.resource_usage() else fail Broken { rule: "memory can be measured" }
  Console.print("{peak.with_commas()} bytes at the peak")
  check(peak < 100_000_000, "the program stays under 100 MB")
}
