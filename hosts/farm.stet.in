// A tiny game that's built as a library for other languages. It makes each of the package's calls
// that can fail, and passes the failure on. An export has to list its failures, so a new one can't
// be missed here.
//
// test/exported.sh copies this into a project of its own, as farm.stet.

import bytes { Bytes }
import json
import farm/wheel { BadSave, Refusal, UnreadableEvent, Wheel }

const capacity = 10

type Event = script(json.Tree) | all_of(List<Event>)

Event is Bytes

pub type Farm { timers: Wheel<Event> }

export fn Farm.new() -> Farm { Farm { timers: Wheel<Event>.new(capacity) } }

export fn Farm.size(self) -> Int { @timers.size }

// Schedules a script whose JSON tree has this many levels.
export fn Farm.schedule_script(edit self, due: Int, levels: u16) fails Refusal {
  var tree = json.Tree.list([])
  for _ in 1..levels { tree = json.Tree.list([tree]) }
  @timers.schedule_at(due, :script(tree))
}

// Schedules an event that's nested this many levels deep.
export fn Farm.schedule_nest(edit self, delay: Int, levels: u16) fails Refusal {
  var event = Event.all_of([])
  for _ in 1..levels { event = :all_of([event]) }
  @timers.schedule_after(delay, event)
}

export fn Farm.save(self) -> List<u8> fails TooDeep | UnreadableEvent { @timers.save() }

export fn Farm.load(save: [u8]) -> Farm fails BadSave {
  Farm { timers: Wheel<Event>.load(save, capacity) }
}
