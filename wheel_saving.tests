// Saves that are edited or forged by someone who knows the format. Making them takes the wheel's
// private parts, so they can't be in tests/ with the other tests of saving.

import ./calendar { age_first }
import ./lists
import ./slots { slot_at, this_round, wheel_count }
import ./tests/edited
import ./tests/support/checksum { with_checksum, without_checksum }
import ./tests/support/helpers { fire_all }

// Returns a wheel with something for every part of a save: a round that's half fired and another
// behind it, timers in fine and coarse wheels, and records that are free, worn out or both.
// Any room beyond 14 has never been used.
fn varied_wheel(capacity: Capacity = 14) -> Wheel<Int> {
  var wheel = Wheel<Int>.new(capacity)
  age_first(edit wheel.calendar, 14)
  dues = [50, 50, 50, 50, 50, 700, 1030, 1030, 5000, 1 << 27, 1 << 40, Int.max_value()]
  handles = List.filled_by(dues.size, n => wheel.schedule_at(dues[n], n))
  for _ in 0..2 { _ = wheel.fire_next(50) }
  wheel.schedule_at(50, 12)
  wheel.schedule_at(1030, 13)
  wheel.cancel(handles[8])
  wheel
}

test "a save with one edit is refused, or keeps the rules" {
  edited.try_each_edit(varied_wheel(each(14, 20)).save())
}

test "a save with several edits is refused, or keeps the rules" (seed: u32) {
  edited.try_random_edits(varied_wheel(each(14, 20)).save(), seed)
}

// Loads a save of the varied wheel that's been edited by someone who knows the format.
fn load_forged(forge: fn(edit SavedWheel)) -> Wheel<Int> {
  wheel = varied_wheel()
  var saved = SavedWheel {
    now: wheel.now,
    calendar: wheel.calendar.saved(wheel.now),
    serials: wheel.serials.saved(),
  }

  forge(edit saved)
  var save = envelope.begin(u32(wheel.capacity())) + bytes.encode(saved)
  for event in 0..saved.calendar.timers.size { bytes.encode_to(event, edit save) }
  Wheel<Int>.load(envelope.seal(save))
}

test "a forged save is damaged if it would break a rule" {
  edited.check_rules(load_forged((edit _) => {}))
  expect load_forged((edit saved) => {
    edit calendar = saved.calendar
    match each(0..10) {
      0 => saved.now += 1
      1 => saved.now -= 1
      2 => saved.serials.latest.clear()
      3 => calendar.turns = 0
      4 => calendar.records[0].index = 0
      5 => calendar.records[0].index = 15
      6 => calendar.records[13].index = calendar.records[0].index
      7 => calendar.records.push(lists.SavedRecord { index: 15, generation: 0 })
      8 => calendar.timers.grow_to(15, SavedTimer { due: 700, place: 700 })
      else => calendar.timers.push(SavedTimer { due: 700 + 1024, place: 700 })
    }
  }) fails :damaged
}

test "a forged record that only looks unused is kept by the next save" {
  // These are all of generation 0, but some may have timers, and two may have changed places.
  var records = List.filled_by(4, at => lists.SavedRecord { index: u32(at + 1), generation: 0 })
  records.swap(each(0..4), each(0..4))
  timers = List.filled(each(0..=4), SavedTimer { due: 700, place: 700 })
  var forged =
    load_forged((edit saved) => { saved.calendar = SavedCalendar { records, timers, turns: 0 } })

  var loaded = Wheel<Int>.load(forged.save())
  for n in timers.size..14 {
    expect loaded.schedule_at(700, n) == forged.schedule_at(700, n)
  }

  expect fire_all(edit loaded, 700) == fire_all(edit forged, 700)
}

fn load_without_record(index: Int) -> Wheel<Int> {
  load_forged((edit saved) => saved.calendar.records.retain(record => record.index != index))
}

test "a save can only leave out the last records" {
  expect load_without_record(14).capacity() == 14
  expect load_without_record(each(1..14)) fails :damaged
}

test "a save of version 1 can't leave out any record" {
  var save = varied_wheel(20).save()
  save[4] = 1
  expect Wheel<Int>.load(with_checksum(without_checksum(save))) fails :damaged
}

test "a timer that's forged into any wheel is refused, or fires on its tick" {
  due = 50 + (1 << each(0, 10, 11, 20, 27, 30, 62)) + each(-2, -1, 0)
  level = each(0..=wheel_count)
  place = if level == wheel_count { this_round } else { slot_at(due, level) }
  wheel = load_forged((edit saved) => saved.calendar.timers.push(SavedTimer {
    due,
    place,
  })) catch :damaged {
    return
  }

  edited.check_rules(wheel)
}
