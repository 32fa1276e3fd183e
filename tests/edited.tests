// Players edit saves and repair their checksums. Such a save has to be refused, or else make a
// wheel that keeps all of its rules.

import random
import wheel { Handle, Wheel }
import ./support/checksum { with_checksum, without_checksum }

// Tries small changes to each byte of a save, and taking each out or putting one in before it.
pub fn try_each_edit(save: [u8]) {
  unsealed = without_checksum(save)
  var accepted = 0
  for at, byte in unsealed {
    for other in [0, 255, byte +% 1, byte -% 1, byte ^ 4, byte ^ 32] {
      accepted += Int(try_edit(concat([unsealed[..at], [other], unsealed[at + 1..]])))
    }

    try_edit(concat([unsealed[..at], unsealed[at + 1..]]))
    try_edit(concat([unsealed[..at], [byte], unsealed[at..]]))
    expect not try_edit(unsealed[..at])
  }

  expect not try_edit(concat([unsealed, [u8(0)]]))

  // The checksum really is repaired, or none of these would have got past it.
  expect accepted > 0
}

// Tries several changes at once. They reuse the save's own bytes, which are likelier to fit.
pub fn try_random_edits(save: [u8], seed: u32) {
  var rng = random.new(seed)
  for _ in 0..200 {
    var edited = copy without_checksum(save)
    for _ in 0..rng.between(1, 3) { edited[rng.below(edited.size)] = save[rng.below(save.size)] }
    try_edit(edited)
  }
}

// A save of any size can ask for more memory than there is, so a game gives a limit. This one lets
// through any change to the capacity's lowest byte, and a small one to the next.
const max_capacity = 2000

// Gives some bytes their checksum, and returns whether they load.
fn try_edit(unsealed: [u8]) -> ignorable Bool {
  check_rules(Wheel<Int>.load(with_checksum(unsealed), max_capacity) catch _ { return false })
  true
}

// Plays a wheel to its end, and checks it against its own listing.
pub fn check_rules(take timers: Wheel<Int>) {
  expect Wheel<Int>.load(timers.save()).save() == timers.save()

  // This has the due tick and the event for each handle's number.
  var waiting = Map<Int, (Int, Int)>()
  for timer in timers.waiting() { waiting[timer.handle.to_int()] = (timer.due, timer.event) }
  expect waiting.size == timers.size

  // New timers join the loaded ones' ticks, so that they share lists.
  dues = waiting.values().map(timer => timer.0) + [timers.now]
  for n in timers.size..timers.capacity() {
    due = dues[n % dues.size]
    waiting[timers.schedule_at(due, n).to_int()] = (due, n)
  }

  expect waiting.size == timers.capacity()
  expect timers.schedule_after(0, 0) fails :full

  handles = waiting.keys().filter_map(Handle.from_int)
  for at in 0..handles.size by 3 {
    expect timers.cancel(handles[at]) == waiting.swap_remove(handles[at].to_int())?.1
  }

  var fired = List<(Int, Int)>()
  timers.advance_to(Int.max_value(), (edit lent, event) => fired.push((lent.now, event)))
  expect fired.map(firing => firing.0).is_sorted() and fired.sorted() == waiting.values().sorted()

  for n in 0..timers.capacity() { timers.schedule_after(0, n) }
  expect handles.all(handle => timers.due_tick(handle) is none)
}
