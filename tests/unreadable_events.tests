// Some events can be written and not read back. Saving fails for those, so that the game keeps its
// last good save.

import bytes { Bytes }
import format
import json
import wheel { Handle, UnreadableEvent, Wheel }
import ./support/helpers { fire_all }

type Event =
  | wheat
  | script(json.Tree)
  | basket(Basket)
  | sign(Sign)
  | flock(Set<Hen>)
  | sack(Sack)
  | tally(Tally)
  | all_of(List<Event>)

Event is Bytes

// The tree is lists within lists, and the innermost is empty.
fn script(levels: Int) -> Event {
  var tree = json.Tree.list([])
  for _ in 1..levels { tree = json.Tree.list([tree]) }
  :script(tree)
}

data Basket { eggs: List<Int> }

Basket is StandIn {
  fn stand_in(self) -> List<Int> { copy @eggs }
  fn from_stand_in(take eggs: List<Int>) -> Basket? {
    if eggs.is_empty() { none } else { Basket { eggs } }
  }
}

fn basket(egg_count: Int) -> Event { :basket(Basket { eggs: List.filled(egg_count, 60) }) }

test "a script of 100 levels saves and loads" {
  var timers = Wheel<Event>.new(10)
  timers.schedule_at(5, :wheat)
  timers.schedule_at(9, script(100))
  var loaded = Wheel<Event>.load(timers.save(), 10)
  expect fire_all(edit loaded, 20) == [(5, :wheat), (9, script(100))]
}

test "a farm with a deeper script isn't saved until that's cancelled" {
  var timers = Wheel<Event>.new(10)
  wheat = timers.schedule_at(5, :wheat)
  deep = timers.schedule_at(9, script(each(101, 300, 1000)))
  expect timers.save() fails UnreadableEvent {}
  expect timers.size == 2 and timers.due_tick(wheat) == 5 and timers.due_tick(deep) == 9

  timers.cancel(deep)
  var loaded = Wheel<Event>.load(timers.save(), 10)
  expect fire_all(edit loaded, 20) == [(5, :wheat)]
}

test "a farm with an empty basket isn't saved, and plays on" {
  var timers = Wheel<Event>.new(10)
  timers.schedule_at(5, :wheat)
  timers.schedule_at(9, basket(1))
  expect Wheel<Event>.load(timers.save(), 10).size == 2

  timers.schedule_at(12, basket(0))
  expect timers.save() fails UnreadableEvent {}
  expect fire_all(edit timers, 20) == [(5, :wheat), (9, basket(1)), (12, basket(0))]
}

test "an empty basket is noticed as any one of a thousand timers" {
  set_time_limit(120s)
  var timers = Wheel<Event>.new(1000)
  handles = List.filled_by(1000, due => timers.schedule_at(due, basket(1)))
  for due, handle in handles {
    timers.cancel(handle)
    empty = timers.schedule_at(due, basket(0))
    expect timers.save() fails UnreadableEvent {}
    timers.cancel(empty)
    timers.schedule_at(due, basket(1))
  }

  expect Wheel<Event>.load(timers.save(), 1000).is_full()
}

test "a failed save says why" {
  var timers = Wheel<Event>.new(1), shown = ""
  timers.schedule_at(5, basket(0))
  _ = timers.save() catch reason { shown = "{reason}" }
  expect shown == "an event couldn't be read back, so the timing wheel wasn't saved"
}

// This is written as its text, and a blank one isn't read.
data Sign { words: Text }

Sign is Shown, FromText {
  fn text(self) -> Text { @words }
  fn read(text: Str) -> Sign? {
    if text.is_empty() { none } else { Sign { words: text } }
  }
}

// A hen's age isn't written, so a set of two with one name is read as having the same hen twice.
data Hen { name: Text, age: Int }

Hen is StandIn {
  fn stand_in(self) -> Text { @name }
  fn from_stand_in(take name: Text) -> Hen? { Hen { name, age: 0 } }
}

fn flock_of_ada(age: Int) -> Event { :flock(Set.of([Hen { name: "Ada", age }])) }

test "what an event's conversion leaves out is lost from the save, and not from the original" {
  var timers = Wheel<Event>.new(10)
  timers.schedule_at(5, flock_of_ada(age: 3))
  var loaded = Wheel<Event>.load(timers.save(), 10)
  expect fire_all(edit loaded, 20) == [(5, flock_of_ada(age: 0))]
  expect fire_all(edit timers, 20) == [(5, flock_of_ada(age: 3))]
}

// The room isn't written, so a sack that holds more than the default breaks its rule when it's
// read.
data Sack { grain: Int, room: Int = 10 } where grain <= room

Sack is Bytes { skip room }

// This writes all of its marks, and reads just one.
data Tally { marks: List<Int> }

Tally is Bytes {
  fn put_to(self, edit out: bytes.Out, _: format.Levels) {
    for mark in @marks { out.put_int(mark) }
  }

  fn get_from<I: format.Reader of bytes.In>(edit input: I, _: format.Levels) -> Tally? {
    Tally { marks: [try input.int()] }
  }
}

// Each is a way for an event to be written and not read back.
type Flaw =
  | deep_json
  | refused_stand_in
  | refused_text
  | same_key
  | broken_rule
  | unread_end
  | deep_nest

// Returns an event that has the flaw, or else one of the same shape that just avoids it.
fn event_with(flaw: Flaw, is_flawed: Bool) -> Event {
  match flaw {
    :deep_json => script(100 + Int(is_flawed))
    :refused_stand_in => basket(1 - Int(is_flawed))
    :refused_text => :sign(Sign { words: if is_flawed { "" } else { "eggs" } })
    :same_key => {
      name: Text = if is_flawed { "Ada" } else { "Bea" }
      :flock(Set.of([Hen { name: "Ada", age: 0 }, Hen { name, age: Int(is_flawed) }]))
    }
    :broken_rule => :sack(Sack { grain: 10 + Int(is_flawed), room: 10 + Int(is_flawed) })
    :unread_end => :tally(Tally { marks: List.filled(1 + Int(is_flawed), 7) })
    :deep_nest => nested(:wheat, if is_flawed { 300 } else { 50 })
  }
}

fn nested(take event: Event, depth: Int) -> Event {
  var outer = event
  for _ in 0..depth { outer = :all_of([outer]) }
  outer
}

data Drawn { due: u16, flaw: Flaw, is_flawed: Bool, depth: Int where 0 <= it <= 2 }

test "a farm either saves and comes back whole, or has a flawed event and isn't saved" (
  farm: List<Drawn>,
) {
  var timers = Wheel<Event>.new(farm.size), flawed = List<Handle>()
  for drawn in farm {
    event = nested(event_with(drawn.flaw, drawn.is_flawed), drawn.depth)
    handle = timers.schedule_at(drawn.due, event)
    if drawn.is_flawed { flawed.push(handle) }
  }

  for handle in flawed {
    expect timers.save() fails _
    expect timers.cancel(handle) is not none
  }

  var loaded = Wheel<Event>.load(timers.save(), farm.size)
  expect fire_all(edit loaded, 1 << 16) == fire_all(edit timers, 1 << 16)
}
