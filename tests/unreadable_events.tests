// Some events can be written and not read back. Saving fails for those, so that the game keeps its
// last good save.

import bytes { Bytes }
import json
import wheel { Wheel }
import ./saving { fire_all }

type Event = wheat | script(json.Tree) | basket(Basket)

Event is Bytes

// The tree is lists within lists, and the innermost is empty.
fn script(levels: Int) -> Event {
  var tree = json.Tree.list([])
  for _ in 1..levels { tree = json.Tree.list([tree]) }
  :script(tree)
}

data Basket { eggs: List<Int> }

Basket is StandIn {
  fn stand_in(self) -> List<Int> { copy @eggs }
  fn from_stand_in(take eggs: List<Int>) -> Basket? {
    if eggs.is_empty() { none } else { Basket { eggs } }
  }
}

fn basket(egg_count: Int) -> Event { :basket(Basket { eggs: List.filled(egg_count, 60) }) }

test "a script of 100 levels saves and loads" {
  var timers = Wheel<Event>.new(10)
  timers.schedule_at(5, :wheat)
  timers.schedule_at(9, script(100))
  var loaded = Wheel<Event>.load(timers.save(), 10)
  expect fire_all(edit loaded, 20) == [(5, :wheat), (9, script(100))]
}

test "a farm with a deeper script isn't saved until that's cancelled" {
  var timers = Wheel<Event>.new(10)
  wheat = timers.schedule_at(5, :wheat)
  deep = timers.schedule_at(9, script(each(101, 300, 1000)))
  expect timers.save() fails _
  expect timers.size == 2 and timers.due_tick(wheat) == 5 and timers.due_tick(deep) == 9

  timers.cancel(deep)
  var loaded = Wheel<Event>.load(timers.save(), 10)
  expect fire_all(edit loaded, 20) == [(5, :wheat)]
}

test "a farm with an empty basket isn't saved, and plays on" {
  var timers = Wheel<Event>.new(10)
  timers.schedule_at(5, :wheat)
  timers.schedule_at(9, basket(1))
  expect Wheel<Event>.load(timers.save(), 10).size == 2

  timers.schedule_at(12, basket(0))
  expect timers.save() fails _
  expect fire_all(edit timers, 20) == [(5, :wheat), (9, basket(1)), (12, basket(0))]
}

test "an empty basket is noticed as any one of a thousand timers" {
  set_time_limit(120s)
  var timers = Wheel<Event>.new(1000)
  handles = List.filled_by(1000, due => timers.schedule_at(due, basket(1)))
  for due, handle in handles {
    timers.cancel(handle)
    empty = timers.schedule_at(due, basket(0))
    expect timers.save() fails _
    timers.cancel(empty)
    timers.schedule_at(due, basket(1))
  }

  expect Wheel<Event>.load(timers.save(), 1000).is_full()
}
