import ./record { worn_out }

// Has each record wear out on one of its next few timers. The wheel's tests use this, and it's here
// because only this module may change a calendar's records.
pub fn age<T: Owned>(edit calendar: Calendar<T>) {
  age_first(edit calendar, calendar.lists.records.size - 1)
}

pub fn age_first<T: Owned>(edit calendar: Calendar<T>, last_index: Size) {
  for index in 0..=last_index {
    calendar.lists.stamp(u32(index), 0, false, worn_out - 1 - index % 3)
  }
}

fn generations(calendar: Calendar<Int>) -> List<Int> {
  calendar.lists.records[1..].map(record => Int(record.stamp.generation()))
}

test "ageing brings records to within three timers of wearing out, and leaves the rest new" {
  var calendar = Calendar<Int>.new(4, now: 0)
  age_first(edit calendar, 3)
  expect generations(calendar) == [worn_out - 2, worn_out - 3, worn_out - 1, 0]
}

test "a saved timer goes back to its own place, and its record keeps its generation" {
  // This is scheduled in the second wheel. By the save, its delay would put it in the finest.
  var calendar = Calendar<Int>.new(2, now: 0), now: Tick = 0
  _ = calendar.add(now, due: 1500, generation: 7, event: 1)
  expect calendar.fire_next(edit now, 1000) is none
  saved = calendar.saved(now)
  expect saved.timers == [SavedTimer { due: 1500, place: slot_at(1500, 1) }]

  var loaded = try Calendar<Int>.without_timers(2, saved, now)
  expect loaded.can_put_back(saved.timers[0], now)
  loaded.put_back(saved.timers[0], now, 1)
  expect loaded.saved(now) == saved and generations(loaded) == [7, 0]
  expect loaded.fire_next(edit now, 2000) == 1 and now == 1500
}
