// What a save holds of a calendar, and how one is rebuilt from that.
//
// The order of firings depends on which list each timer is in and where, and new handles on the
// order of the free records. So a save has those orders, but no links. Loading adds the timers one
// by one, much as scheduling does, which leaves the lists sound whatever the save says.

part of calendar

pub data SavedCalendar {
  // The timers' records come first, in the same order as `timers`, and then the free ones. Those
  // that have never been used are left out, so that a small farm makes a small save.
  records: List<SavedRecord>,
  // Each list is here from back to front, since loading puts each timer at the front.
  timers: List<SavedTimer>,
  turns: u16,
}

pub data SavedTimer { due: Tick, place: Place }

pub fn Calendar.saved(self, now: Tick) -> SavedCalendar {
  proved require @is_ready(now)

  var records = List<SavedRecord>(), timers = List<SavedTimer>()
  for list in 0..list_count {
    var index = @lists.first(list)
    while index != no_record {
      invariant index == no_record or @lists.is_in(index, list)

      records.push(@lists.saved_record(index))
      timers.push(SavedTimer { due: @due_of(index, now), place: list / lane_count })
      index = @lists.after(index)
    }
  }

  records.reverse()
  timers.reverse()

  last_used = @lists.last_used()
  var free = @lists.first_free
  while free != no_record and free <= last_used {
    records.push(@lists.saved_record(free))
    free = @lists.after(free)
  }

  SavedCalendar { records, timers, turns: u16(@turns) }
}

// Makes a saved calendar without its timers, which the caller then puts back in order.
pub fn Calendar.without_timers(last_index: u32, saved: SavedCalendar, now: Tick) -> Calendar<T>? {
  require saved.records.size <= last_index
  claim never panics
  claim if result is some(calendar) {
    calendar.is_ready(now)
      and calendar.lists.records.size == last_index + 1
      and calendar.lists.free_count() == last_index
      and every index in 0..=last_index { not calendar.is_waiting(index) }
  }

  empty = Calendar<T>.new(last_index, now)
  lists = try empty.lists.with_free(saved.records)
  proof look_at_home(lists, no_record)
  Calendar { ..empty, lists, turns: saved.turns }
}

// Whether there's a record for a saved timer, and the clock would find it on its due tick.
pub fn Calendar.can_put_back(self, timer: SavedTimer, now: Tick) -> Bool {
  if @lists.is_full() { return false }
  if timer.place != this_round { return may_wait_in(timer.place, timer.due, now) }
  timer.due == now and is_turn_left(@turns, lane_for(@lists.first_free))
}

fn is_turn_left(turns: u64, lane: Lane) -> Bool {
  claim result == has_turn(turns, lane)

  ((turns | (turns >> lane_count)) >> lane) & 1 != 0
}

// Puts a saved timer in the first free record. Unlike `add`, it keeps the record's generation, and
// takes the timer's place from the save and not from its delay.
pub fn Calendar.put_back(edit self, timer: SavedTimer, now: Tick, take event: T) {
  proved require @is_ready(now), @can_put_back(timer, now)
  claim never panics
  claim @is_ready(now) and old @lists.first_free < @dues.size
  claim @lists.has_same_events(old @lists, old @lists.first_free)
  claim @lists.free_count() == (old @lists).free_count() - 1
  claim every index in 0..@dues.size {
    @lists.records[index].stamp.generation() == old @lists.records[index].stamp.generation()
  }

  SavedTimer { due, place } = timer
  proof if place != this_round {
    waits_in_time(place, due, now)
    is_due_within(due, place / slots_per_wheel)
  }

  generation = @lists.records[@lists.first_free].stamp.generation()
  index = @fill_record(now, due, generation, event)
  if place == this_round {
    // The round has no stop. Its lanes' turns were loaded with the calendar.
    spec unlinked = self
    @lists.push(list_at(this_round, lane_for(index)), index)
    proof linking_is_sound(unlinked, self, index, this_round, now, wheel_count)
  } else {
    @link(index, place, proof_only(now), proof_only(wheel_count))
  }
}
