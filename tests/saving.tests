// A wheel that's saved and loaded plays on as if it hadn't been.

import bytes { Anywhere, Bytes }
import wheel { BadSave, Handle, Wheel }
import ./support/helpers { expect_damage_is_noticed, fire_all }

fn reloaded<T: Owned + Bytes<Anywhere>>(timers: Wheel<T>) -> Wheel<T> {
  Wheel<T>.load(timers.save())
}

const orchard_due = 1_099_511_627_776

// Returns a save in which the hen has fired, and the wheat's, hen's and orchard's handles.
fn small_farm() -> (List<u8>, List<Int>) {
  var timers = Wheel<Text>.new(3, now: 100)
  wheat = timers.schedule_at(600, "wheat")
  hen = timers.schedule_at(160, "hen")
  orchard = timers.schedule_at(orchard_due, "orchard")
  expect fire_all(edit timers, 200) == [(160, "hen")]
  (timers.save(), [wheat.to_int(), hen.to_int(), orchard.to_int()])
}

test "a loaded wheel has the same clock, capacity, timers and handles" {
  (save, numbers) = small_farm()
  [wheat, hen, orchard] = numbers.filter_map(Handle.from_int) else panic("a number was refused")
  var timers = Wheel<Text>.load(save)
  expect timers.now == 200 and timers.size == 2 and timers.capacity() == 3

  listed = timers.waiting().map(timer => (timer.due, timer.handle, copy timer.event))
  expect listed.sorted_by(timer => timer.0)
    == [(600, wheat, "wheat"), (orchard_due, orchard, "orchard")]

  timers.schedule_at(700, "barley")
  expect timers.schedule_at(700, "oats") fails :full
  expect timers.cancel(hen) is none and timers.cancel(wheat) == "wheat"
  expect fire_all(edit timers, orchard_due) == [(700, "barley"), (orchard_due, "orchard")]
}

test "a save from within a firing goes on with the round, and then the next" {
  var timers = Wheel<Text>.new(32), fired = List<(Int, Text)>(), save = List<u8>()
  for n in 0..20 { timers.schedule_at(50, "hen {n}") }
  var listed = List<Text>()
  timers.advance_to(50, (edit farm, event) => {
    fired.push((farm.now, event))
    if fired.size == 5 {
      farm.schedule_at(50, "fox")
      listed = farm.waiting().map(timer => copy timer.event)
      save = farm.save()
    }
  })

  expect listed.size == 16 and listed.sorted() == fired[5..].map(firing => firing.1).sorted()
  var loaded = Wheel<Text>.load(save)
  expect loaded.now == 50
  expect fire_all(edit loaded, 50) == fired[5..] and fired[20] == (50, "fox")
}

// The timers are in two wheels, and the last cancel's neighbors have yet to be joined.
fn freshly_cancelled() -> Wheel<Int> {
  var timers = Wheel<Int>.new(64), handles = List<Handle>()
  for n in 0..40 {
    if n == 20 { expect timers.fire_next(4000) is none }
    handles.push(timers.schedule_at(5000, n))
  }

  timers.cancel(handles[2])
  timers.cancel(handles[24])
  timers
}

test "a save just after a cancel keeps the order of firings and the next handles" {
  var original = freshly_cancelled(), never_saved = freshly_cancelled()
  var loaded = reloaded(original)
  for n in 40..42 {
    handle = never_saved.schedule_at(5000, n)
    expect original.schedule_at(5000, n) == handle and loaded.schedule_at(5000, n) == handle
  }

  fired = fire_all(edit never_saved, 5000)
  expect fired.size == 40
  expect fire_all(edit original, 5000) == fired and fire_all(edit loaded, 5000) == fired
}

type Weather = wheat | frost(Text, Handle)

Weather is Bytes

test "an event can hold text and another timer's handle" {
  var timers = Wheel<Weather>.new(2), news = List<Text>()
  wheat = timers.schedule_at(600, :wheat)
  timers.schedule_at(300, :frost("north field", wheat))
  var loaded = reloaded(timers)
  loaded.advance_to(1000, (edit farm, event) => {
    :frost(field, crop) = event else panic("the wheat ripened")
    expect farm.cancel(crop) == :wheat
    news.push("{farm.now}: {field}")
  })

  expect news == ["300: north field"]
}

test "a wheel with no room can be saved on the last tick" {
  var timers = reloaded(Wheel<Int>.new(0, now: Int.max_value()))
  expect timers.now == 9_223_372_036_854_775_807 and timers.waiting().count() == 0
  expect timers.schedule_after(0, 1) fails :full
  expect timers.schedule_after(1, 1) fails :beyond_last_tick
  for handle in [0, 1, -1, Int.max_value(), Int.min_value()].filter_map(Handle.from_int) {
    expect timers.due_tick(handle) is none and timers.cancel(handle) is none
  }
}

test "a loaded wheel gives the first reason that it has to refuse a timer" {
  var timers = Wheel<Text>.new(1, now: 50)
  timers.schedule_at(60, "wheat")
  var loaded = Wheel<Text>.load(timers.save(), 10)
  expect loaded.schedule_at(49, "hen") fails :in_the_past
  expect loaded.schedule_after(Int.max_value() - 49, "hen") fails :beyond_last_tick
  expect loaded.schedule_after(Int.max_value() - 50, "hen") fails :full
  expect fire_all(edit loaded, Int.max_value()) == [(60, "wheat")]
}

data Storm {}

test "a save after a failed firing has the timer which that firing added" {
  var timers = Wheel<Text>.new(10)
  timers.schedule_at(5, "wheat")
  timers.schedule_at(9, "goat")
  expect timers.advance_to(20, (edit farm, _) => {
    farm.schedule_after(0, "hen")
    fail Storm {}
  }) fails Storm {}

  var loaded = Wheel<Text>.load(timers.save(), 10)
  expect loaded.now == 5 and loaded.size == 2
  expect fire_all(edit loaded, 20) == [(5, "hen"), (9, "goat")]
}

test "a save that's cut short, lengthened or changed in any one byte is damaged" {
  expect_damage_is_noticed<Text>(small_farm().0, max_capacity: Int.max_value())
}

test "a save is too large only if its capacity is above the limit" {
  save = small_farm().0
  expect Wheel<Text>.load(save, max_capacity: each(2, 0, -1)) fails :too_large
  expect Wheel<Text>.load(save, max_capacity: 3).size == 2
}

test "a bad save says why" {
  expect BadSave.all.map(reason => "{reason}") == [
    "the save is damaged, or isn't a timing wheel's",
    "the save is from a newer version",
    "the saved wheel's capacity is above the limit",
    "an event in the save can't be read as this game's type",
  ]
}

test "a timer can be saved at any stage of its cascade" {
  due = each(0x0123_4567_89ab_cdef, 1 << 60, Int.max_value())
  var timers = Wheel<Int>.new(1)
  handle = timers.schedule_at(due, 7)
  for power in reverse 0..63 {
    expect timers.fire_next(due - (1 << power)) is none
    timers = reloaded(timers)
    expect timers.due_tick(handle) == due
  }

  expect fire_all(edit timers, due) == [(due, 7)]
}

test "a timer can be saved when it's a whole turn of any wheel away" {
  (now, delay) =
    (each(0, 1, (1 << 60) - 1), (1 << each(10, 20, 27, 30, 40, 50, 60)) + each(-1, 0, 1))
  var timers = Wheel<Int>.new(1, now)
  timers.schedule_after(delay, 7)
  timers = reloaded(timers)
  expect fire_all(edit timers, Int.max_value()) == [(now + delay, 7)]
}

fn expect_comes_back<T: Owned + Copy + Equal + Bytes<Anywhere>>(event: T) {
  var timers = Wheel<T>.new(1)
  handle = timers.schedule_at(5, event)
  timers = reloaded(timers)
  expect timers.cancel(handle) == some(event)
}

data Bell is Bytes {}
data Harvest is Bytes { field: Text, weights: List<F64>, weather: List<Weather>, buyer: Text? }

test "any plain data comes back from a save" {
  expect_comes_back(Int.min_value())
  expect_comes_back<Int?>(none)
  expect_comes_back(Bell {})
  expect_comes_back(Harvest { field: "blé", weights: [0.5, -2.0], weather: [:wheat], buyer: none })
}

data Plot is Bytes { soil: Box<[Int; 512]>? }

test "a large optional field comes back from its box" {
  var timers = Wheel<Plot>.new(10)
  timers.schedule_at(5, Plot { soil: Box.of([7; 512]) })
  timers.schedule_at(9, Plot { soil: none })
  var loaded = Wheel<Plot>.load(timers.save(), 10)
  expect fire_all(edit loaded, 20)
    == [(5, Plot { soil: Box.of([7; 512]) }), (9, Plot { soil: none })]
}

test "events that share a frozen text each save a copy of it" {
  text = Frozen.of("a".repeat(5000))
  var timers = Wheel<Frozen<Text>>.new(10)
  for due in 0..10 { timers.schedule_at(due, text) }
  save = timers.save()
  expect 50_000 <= save.size <= 51_000
  var loaded = Wheel<Frozen<Text>>.load(save, 10)
  expect fire_all(edit loaded, 20) == List.filled_by(10, due => (due, text))
}

type Chore = milk | all_of(List<Chore>)

Chore is Bytes

fn nested_chore(depth: Int) -> Chore {
  var chore = Chore.milk
  for _ in 0..depth { chore = :all_of([chore]) }
  chore
}

test "an event may nest, but one that's too deep to load isn't saved" {
  expect_comes_back(nested_chore(100))
  var timers = Wheel<Chore>.new(1)
  timers.schedule_at(5, nested_chore(300))
  expect timers.save() fails TooDeep {}
}

data OldEgg is Bytes { grams: Int }
data Egg { milligrams: Int }

Egg is Bytes {
  is_saved = true
  version = 2
  fn upgrade(take before: OldEgg) -> Egg { Egg { milligrams: before.grams * 1000 } }
}

test "a game can upgrade the events in its old saves" {
  var timers = Wheel<OldEgg>.new(1)
  timers.schedule_at(5, OldEgg { grams: 60 })
  var upgraded = reloaded(Wheel<Egg>.load(timers.save()))
  expect upgraded.fire_next(5) == Egg { milligrams: 60_000 }
}

// With an array for its grid, this would be too wide to contain itself, and could run out of stack.
data Plan is Bytes { grid: List<Int>, then: List<Plan> }

test "a plan of 65,536 numbers can be nested 70 deep if they're in a list" {
  grid = List.filled_by(65_536, n => n)
  var plan = Plan { grid, then: [] }
  for _ in 1..70 { plan = Plan { grid, then: [plan] } }
  expect_comes_back(plan)
}

// This takes just under the 1,200 bytes that README.md allows an event which contains itself.
data Sketch is Bytes { grid: [Int; 145], then: List<Sketch> }

test "an event that's nearly too wide comes back at the greatest depth that's saved" {
  var sketch = Sketch { grid: [7; 145], then: [] }
  for _ in 1..128 { sketch = Sketch { grid: [7; 145], then: [sketch] } }
  expect_comes_back(sketch)

  var timers = Wheel<Sketch>.new(1)
  timers.schedule_at(5, Sketch { grid: [7; 145], then: [sketch] })
  expect timers.save() fails TooDeep {}
}
