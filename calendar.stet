// Keeps each timer in the slot that its due tick falls in, and moves the clock from one timer to
// the next. It knows a timer by its record's index, and leaves handles to wheel.stet.

import ./lists { Lists }
import ./record { Generation, Stamp, distant_delay, no_record }
import ./slots {
  Level, ListNumber, Slot, Tick, digit_of, lane_count, lane_for, list_at, slot_at, slot_for,
  wheel_count,
}
import ./stops { Stops }

pub type Calendar<T: Owned> {
  pub readonly lists: Lists<T>,
  // The due tick of each record whose stamp says that it's distant.
  distant_dues: List<Tick>,
  stops: Stops,
  // The lanes of the current tick fire a timer each in turn, so each has time to fetch its next
  // record. This has a bit for each lane that's left in this round, and above those, for the next.
  turns: u64,
}

// Makes a calendar whose records' indexes go up to `last_index`.
pub fn Calendar.new(last_index: u32, now: Tick) -> Calendar<T> {
  // Zeros that are allocated first are the likeliest to get fresh pages, which cost nothing yet.
  distant_dues: List<Tick> = List.filled(Int(last_index) + 1, 0)
  lists = Lists<T>.new(last_index, draining: proof_only(slot_at(now, 0)))
  Calendar { lists, distant_dues, stops: Stops.new(), turns: 0 }
}

pub fn Calendar.due_of(self, index: u32, now: Tick) -> Tick {
  stamp = @lists.records[index].stamp
  if stamp.is_distant() { @distant_dues[index] } else { now + stamp.delay(now) }
}

// Puts a timer in the first free record, and returns that.
pub inline fn Calendar.add(
  edit self,
  now: Tick,
  due: Tick,
  generation: Generation,
  take event: T,
) -> u32 {
  index = @lists.acquire(event)
  delay = due - now
  if delay >= distant_delay { @distant_dues[index] = due }
  @lists.stamp(index, Stamp.new(due, delay >= distant_delay, generation))
  @link(index, slot_for(due, delay))
  index
}

// Puts a timer at the front of one of a slot's lists.
inline fn Calendar.link(edit self, index: u32, slot: Slot) {
  @lists.push(list_at(slot, lane_for(index)), index)
  @stops.add(slot)
}

// Frees a waiting timer's record, and returns its event.
pub inline fn Calendar.remove(edit self, index: u32, now: Tick) -> T {
  @lists.close_gap()
  record = @lists.records[index]
  may_be_due = record.stamp.delay(now) == 0
  if record.links.previous() == no_record or may_be_due {
    @unlink_at_once(index, now)
  } else {
    @lists.open_gap(index)
  }

  @lists.release(index)
}

// Unlinks a timer that may be first in its list, or whose list is being fired.
fn Calendar.unlink_at_once(edit self, index: u32, now: Tick) {
  // A record doesn't say which wheel it's in, so each is tried.
  due = @due_of(index, now)
  for level in 0..wheel_count {
    list = list_at(slot_at(due, level), lane_for(index))
    if @lists.first(list) == index { return @lists.remove_first(list) }
  }

  @lists.remove_later(index)
}

// Moves the clock to the earliest timer that's due by `until`, frees its record and returns its
// event. If there's none, it moves the clock to `until`.
pub inline fn Calendar.fire_next(edit self, edit now: Tick, until: Tick) -> T? {
  while @turns != 0 or (until >= @stops.quiet_until and @find_turns(edit now, until)) {
    turn = @turns.trailing_zeros()
    lane = turn % lane_count
    other_turns = (@turns & (@turns - 1)) >> (turn & lane_count)
    list = list_at(slot_at(now, 0), lane)
    if @lists.first(list) == no_record {
      @turns = other_turns  // The rest of this lane was cancelled.
      continue
    }

    index = @lists.pop(list)
    @turns = other_turns | (u64(@lists.first(list) != no_record) << (lane_count + lane))
    return @lists.release(index)
  }

  now = until
  none
}

// Moves the clock to the next tick that has a timer to fire, and gives its lanes their turns.
// Returns false if there's none by `until`.
//
// Besides testing the lanes at once, `simd` keeps this from being inlined into a caller's loop,
// which would then run short of registers.
simd fn Calendar.find_turns(edit self, edit now: Tick, until: Tick) -> Bool {
  while @stops.find_first(now) is some(tick) and tick <= until {
    if tick > now {
      @arrive(tick)
      now = tick
    }

    slot = slot_at(tick, 0)
    if not @stops.has(slot) { continue }
    @stops.remove(slot)
    @turns = @lanes_in_use(slot)
    if @turns != 0 { return true }
  }

  false
}

// Returns a bit for each of a slot's lanes that has a timer, and fetches their first records.
inline fn Calendar.lanes_in_use(self, slot: Slot) -> u64 {
  var lanes: u64 = 0
  for lane in 0..lane_count {
    first = @lists.first(list_at(slot, lane))
    @lists.records.prefetch(first)
    lanes |= u64(first != no_record) << lane
  }

  lanes
}

// Cascades each coarse slot that starts at the tick which the clock is moving to.
inline fn Calendar.arrive(edit self, tick: Tick) {
  @lists.close_gap()
  for level in 1..wheel_count {
    if digit_of(tick, level - 1) != 0 { break }
    if @stops.has(slot_at(tick, level)) { @cascade(level, tick) }
  }
}

// Moves the timers of the coarse slot that the clock has just reached into finer wheels.
fn Calendar.cascade(edit self, level: Level, now: Tick) {
  slot = slot_at(now, level)

  // Each lane's next record is fetched from memory while the other lanes take their turns.
  var is_empty = false
  while not is_empty {
    is_empty = true
    for lane in 0..lane_count {
      list = list_at(slot, lane)
      if @lists.first(list) == no_record { continue }
      @move_down(list, level, now)
      is_empty = false
    }
  }

  @stops.remove(slot)
}

// Moves the first timer of a list that's cascading into a finer wheel.
inline fn Calendar.move_down(edit self, list: ListNumber, level: Level, now: Tick) {
  index = @lists.pop(list)
  if level == 1 {
    @link(index, @lists.records[index].stamp.finest_digit())
  } else {
    due = @due_of(index, now)
    @link(index, slot_for(due, due - now))
  }
}
