// What's true of a calendar as it works, and the lemmas that say why it stays true.

part of calendar

// Whether each timer that's in a list will be found in time. `pending` is as for `arrival`.
spec fn Calendar.is_sound(self, now: Tick, pending: Int) -> Bool {
  @stops.are_within(now, pending) and @are_placed(now, pending)
}

spec fn Calendar.are_placed(self, now: Tick, pending: Int) -> Bool {
  opaque
  every index in 0..@dues.size {
    if is_listed(@lists.homes()[index]) { @is_placed(index, now, pending) }
  }
}

// Whether a timer is due now and in the round, or else in a slot that the clock next gets to in the
// turn that it's due in, and whether the clock will look there.
spec fn Calendar.is_placed(self, index: Int, now: Tick, pending: Int) -> Bool {
  require 0 <= index < @dues.size, is_listed(@lists.homes()[index])

  home = @lists.homes()[index]
  place = home / lane_count
  @is_stamped(index, now)
    and is_home(home, u32(index), @dues[index])
    and @will_look(home)
    and if place == this_round {
      @dues[index] == now
    } else {
      arrival(place, now, pending) == rounded_down(@dues[index], place / slots_per_wheel)
    }
}

// Whether the clock would find a record's timer in time, if it were linked into a place.
spec fn Calendar.would_find(self, index: u32, place: Place, now: Tick, pending: Int) -> Bool {
  require index < @dues.size

  due = @dues[index]
  if place == this_round { return due == now and has_turn(@turns, lane_for(index)) }
  level = place / slots_per_wheel
  place == slot_at(due, level) and arrival(place, now, pending) == rounded_down(due, level)
}

spec fn Calendar.is_stamped(self, index: Int, now: Tick) -> Bool {
  require 0 <= index < @dues.size

  @lists.records[index].stamp.stands_for(@dues[index], @distant_dues[index], now)
}

// Whether a list is the one for a record and its due tick, in the round or one of the wheels.
spec fn is_home(home: Int, index: u32, due: Tick) -> Bool {
  opaque

  claim if result { is_listed(home) }

  is_listed(home)
    and (home == list_at(this_round, lane_for(index))
      or home == list_at(slot_at(due, home / lane_count / slots_per_wheel), lane_for(index)))
}

// Whether a list is in the round and has a turn left, or the clock is to stop at its slot.
spec fn Calendar.will_look(self, list: ListNumber) -> Bool {
  place = list / lane_count
  if place == this_round { has_turn(@turns, list % lane_count) } else { @stops.has(place) }
}

spec fn has_turn(turns: u64, lane: Lane) -> Bool {
  opaque

  claim if turns == 0 { not result }

  (turns >> lane) & 1 != 0 or (turns >> (lane_count + lane)) & 1 != 0
}

// Whether no record has left one list without joining another.
spec fn Calendar.has_no_strays(self) -> Bool {
  every index in 1..@dues.size {
    is_listed(@lists.homes()[index]) or @lists.homes()[index] == free_list
  }
}

// Whether the clock has just moved, and the wheels from `pending` up have yet to cascade.
spec fn Calendar.is_cascading(self, now: Tick, pending: Int) -> Bool {
  @is_sound(now, pending) and @has_no_strays() and @turns == 0 and not @lists.has_gap()
}

// Whether the clock has no stop up to `until`.
spec fn Calendar.is_quiet(self, now: Tick, until: Tick) -> Bool {
  every slot: Slot {
    if @stops.has(slot) { arrival(slot, now, wheel_count) > until }
  }
}

// Whether `turns` has one for just those lanes of a place that have a timer.
spec fn Calendar.are_in_use(self, place: Place, turns: u64) -> Bool {
  turns < 1 << lane_count and every lane in 0..lane_count {
    has_turn(turns, lane) == @lists.homes().has(list_at(place, lane))
  }
}

spec fn Calendar.count_in(self, slot: Slot) -> Int {
  @lists.homes().count(home => is_listed(home) and home / lane_count == slot)
}

// A waiting timer isn't overdue. If it's in the round, it's due now, and looks it.
pub proof fn look_at_timer<T: Owned>(calendar: Calendar<T>, index: Int, now: Tick) {
  require calendar.is_ready(now), calendar.is_waiting(index)

  spec home = calendar.lists.homes()[index]

  claim is_listed(home) and calendar.is_placed(index, now, wheel_count)
  claim if home / lane_count == this_round {
    calendar.dues[index] == now and calendar.lists.records[index].stamp.delay(now) == 0
  }
}

// A change is harmless if it puts no timer in a list, and the clock will still look for the rest.
proof fn stays_sound<T: Owned>(before: Calendar<T>, after: Calendar<T>, now: Tick, pending: Int) {
  require before.are_placed(now, pending), after.dues.size == before.dues.size
  require every index in 0..after.dues.size {
    home = after.lists.homes()[index]
    if is_listed(home) {
      before.lists.homes()[index] == home
        and after.dues[index] == before.dues[index]
        and after.distant_dues[index] == before.distant_dues[index]
        and after.lists.records[index].stamp == before.lists.records[index].stamp
        and (after.will_look(home) or not before.will_look(home))
    }
  }

  claim after.are_placed(now, pending)
}

proof fn linking_is_sound<T: Owned>(
  before: Calendar<T>,
  after: Calendar<T>,
  index: u32,
  place: Place,
  now: Tick,
  pending: Int,
) {
  require before.is_sound(now, pending), index < before.dues.size, before.is_stamped(index, now)
  require before.would_find(index, place, now, pending)
  require after.lists.has_moved(before.lists, index, list_at(place, lane_for(index)))
  require after.lists.has_same_stamps(before.lists)
  require after.dues == before.dues,
    after.distant_dues == before.distant_dues,
    after.turns == before.turns
  require every slot: Slot {
    after.stops.has(slot) == (slot == place or before.stops.has(slot))
  }

  require after.stops.quiet_until
    == if place == this_round or before.stops.has(place) { before.stops.quiet_until } else { 0 }

  claim after.is_sound(now, pending)

  prove after.are_placed(now, pending)
}

// Once every turn has been taken, the clock can move as far as it likes without passing a stop.
proof fn moves_on<T: Owned>(
  calendar: Calendar<T>,
  now: Tick,
  pending: Int,
  later: Tick,
  later_pending: Int,
) {
  require calendar.is_sound(now, pending), calendar.turns == 0
  require now < later or (now == later and pending <= later_pending)
  require every slot: Slot {
    if calendar.stops.has(slot) {
      earliest_start(slot, later, later_pending) <= arrival(slot, now, pending)
    }
  }

  claim calendar.is_sound(later, later_pending)

  prove every slot: Slot {
    if calendar.stops.has(slot) {
      arrival(slot, later, later_pending) == arrival(slot, now, pending)
    }
  } by {
    arrival_stays(slot, now, pending, later, later_pending)
  }
}

// If the clock has no stop up to `until`, no timer is due by then.
proof fn waits_quietly<T: Owned>(calendar: Calendar<T>, now: Tick, until: Tick) {
  require calendar.is_ready(now), calendar.turns == 0, now <= until, calendar.is_quiet(now, until)

  claim calendar.is_sound(until, wheel_count) and calendar.are_due_after(until)

  moves_on(calendar, now, wheel_count, until, wheel_count)
}

// The timers in the clock's own slot are due now, so they can make up a round.
proof fn round_is_sound<T: Owned>(before: Calendar<T>, after: Calendar<T>, now: Tick) {
  spec slot = slot_at(now, 0)

  require before.is_ready(now), before.lists.is_empty(this_round)
  require after.lists.has_moved_lanes(before.lists, slot, lane_count)
  require after.dues == before.dues, after.distant_dues == before.distant_dues
  require after.are_in_use(this_round, after.turns)
  require every other: Slot {
    after.stops.has(other) == (other != slot and before.stops.has(other))
  }

  claim after.are_placed(now, wheel_count)

  arrives_now(slot, now, wheel_count)
  prove every index in 0..after.dues.size {
    if is_listed(after.lists.homes()[index]) { after.is_placed(index, now, wheel_count) }
  } by {
    unfold before.are_placed(now, wheel_count)
    is_due_within(before.dues[index], 0)
  }
}

// A wheel has nothing more to cascade once the clock's slot there has no stop.
proof fn finishes_a_wheel<T: Owned>(calendar: Calendar<T>, now: Tick, level: Level) {
  require calendar.is_cascading(now, level), not calendar.stops.has(slot_at(now, level))

  claim calendar.is_sound(now, level + 1)

  prove every slot: Slot {
    if calendar.stops.has(slot) {
      earliest_start(slot, now, level + 1) <= arrival(slot, now, level)
    }
  } by {
    arrives_now(slot, now, level)
  }

  moves_on(calendar, now, level, now, level + 1)
}

// A tick that starts no slot of one wheel starts none of a coarser one.
proof fn skips_the_rest<T: Owned>(calendar: Calendar<T>, now: Tick, level: Level) {
  require calendar.is_cascading(now, level), level > 0, digit_of(now, level - 1) != 0

  claim calendar.is_sound(now, wheel_count)

  prove every slot: Slot {
    earliest_start(slot, now, wheel_count) <= arrival(slot, now, level)
  } by {
    arrives_now(slot, now, level)
    starts_a_slot(now, slot / slots_per_wheel)
  }

  moves_on(calendar, now, level, now, wheel_count)
}

// A timer in a slot that's cascading belongs in a finer wheel.
proof fn goes_down<T: Owned>(calendar: Calendar<T>, index: Int, now: Tick, level: Level) {
  require calendar.is_sound(now, level), level > 0, rounded_down(now, level) == now
  require 0 <= index < calendar.dues.size, is_listed(calendar.lists.homes()[index])
  require calendar.lists.homes()[index] / lane_count == slot_at(now, level)

  spec due = calendar.dues[index]
  spec stamp = calendar.lists.records[index].stamp

  claim calendar.is_stamped(index, now) and level_for(due - now) < level
  claim if level == 1 { stamp.finest_digit() == slot_for(due, due - now) }

  unfold calendar.are_placed(now, level)
  arrives_now(slot_at(now, level), now, level)
  is_due_within(due, level)
  gives_its_tick(stamp, due, calendar.distant_dues[index], now)
}

proof fn lanes_are_empty<T: Owned>(calendar: Calendar<T>, slot: Slot) {
  require every lane in 0..lane_count { not calendar.lists.homes().has(list_at(slot, lane)) }

  claim calendar.lists.is_empty(slot)
}

// Taking the first turn leaves every other lane's, and its lane can be given another.
proof fn takes_turns(turns: u64) {
  require 0 < turns < 1 << (2 * lane_count)

  spec lane = take_first_turn(turns).0
  spec rest = take_first_turn(turns).1
  spec again = rest | (u64(1) << (lane_count + lane))

  claim has_turn(turns, lane) and rest < turns
  claim has_turn(again, lane) and again < 1 << (2 * lane_count)
  claim every other in 0..lane_count {
    if other != lane and has_turn(turns, other) { has_turn(rest, other) and has_turn(again, other) }
  }
}

proof fn adds_a_turn(turns: u64, lane: Lane, is_added: Bool) {
  require turns < 1 << lane

  spec after = turns | (u64(is_added) << lane)

  claim after < 1 << (lane + 1) and has_turn(after, lane) == is_added
  claim every other in 0..lane { has_turn(after, other) == has_turn(turns, other) }
}
