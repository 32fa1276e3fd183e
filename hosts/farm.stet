// A tiny game that's built as a library for other languages. It passes on the package's failures.

import wheel { BadSave, Wheel }

const capacity = 10

pub type Farm { timers: Wheel<Int> }

export fn Farm.size(self) -> Int { @timers.size }

export fn Farm.load(save: [u8]) -> Farm fails BadSave {
  Farm { timers: Wheel<Int>.load(save, capacity) }
}
