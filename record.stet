// A timer's record. The smaller it is, the more often it's in the cache, so its parts are packed
// into 14 bytes, with no padding before the event.

import ./slots { Digit, Tick, slots_per_wheel }

// A record with an event is a waiting timer, and is in a list of the round or of a slot that its
// due tick falls in. One with none is in the free list, which only uses its `next` link.
pub data Record<T: Owned> { links: Links, stamp: Stamp, event: T? }

// This record never holds a timer. Its links may be written, which saves testing for a list's end.
pub const no_record: u32 = 0

pub fn Record.free(next: u32) -> Record<T> {
  claim result.links.next() == next and result.event is none

  var links = Links {}
  links.set_next(next)
  Record { links, stamp: Stamp {}, event: none }
}

// The indexes of the records on either side.
pub type Links { bytes: [u8; 8] = [0; 8] }

pub fn Links.next(self) -> u32 { @bytes.load_le32(0) }
pub fn Links.previous(self) -> u32 { @bytes.load_le32(4) }

pub fn Links.set_next(edit self, next: u32) {
  claim @next() == next and @previous() == (old self).previous()

  @bytes.store_le32(0, next)
}

pub fn Links.set_previous(edit self, previous: u32) {
  claim @previous() == previous and @next() == (old self).next()

  @bytes.store_le32(4, previous)
}

// Sets both links with one write, for a record at the front of a list.
pub fn Links.put_before(edit self, next: u32) {
  claim @next() == next and @previous() == no_record

  @bytes.store_le64(0, (u64(no_record) << 32) | u64(next))
}

// From its low end, this has the low bits of the due tick, a bit that's set if those aren't enough,
// and the record's generation.
pub type Stamp { bytes: [u8; 6] = [0; 6] }

const due_bits = 27
const due_mask = (1 << due_bits) - 1
const generation_shift = due_bits + 1

// With the clock, a stamp gives the due tick of a timer whose delay is below this.
pub const distant_delay = 1 << due_bits

// A record counts the timers that it has held, and stops at this generation.
pub const worn_out = (1 << (48 - generation_shift)) - 1

pub type Generation = Int where 0 <= it <= worn_out

pub inline fn Stamp.set(edit self, due: Tick, is_distant: Bool, generation: Generation) {
  claim @holds(due, is_distant, generation)

  bits = (due & due_mask) | (Int(is_distant) << due_bits) | (generation << generation_shift)
  @bytes.store_le32(0, u32.wrap(bits))
  @bytes.store_le16(4, u16(bits >> 32))
}

// The generation straddles the stamp's first four bytes and its last two. One read of the last four
// gets all of it, with no bits above it to mask. That read skips some bits, so the shift is less.
pub fn Stamp.generation(self) -> Generation {
  skipped_bytes = @bytes.size - 4
  @bytes.load_le32(skipped_bytes) >> (generation_shift - 8 * skipped_bytes)
}

pub fn Stamp.is_distant(self) -> Bool { (@bytes.load_le32(0) >> due_bits) & 1 != 0 }

// Returns how long a timer that isn't distant has left to wait.
pub fn Stamp.delay(self, now: Tick) -> Tick { (@low_bits() - now) & due_mask }

pub fn Stamp.finest_digit(self) -> Digit { @low_bits() % slots_per_wheel }

fn Stamp.low_bits(self) -> Tick { Int(@bytes.load_le32(0)) & due_mask }

pub spec fn Stamp.holds(self, due: Tick, is_distant: Bool, generation: Generation) -> Bool {
  @low_bits() == due & due_mask and @is_distant() == is_distant and @generation() == generation
}

// Whether a stamp gives a due tick, with the help of the clock or of a tick that's kept elsewhere.
pub spec fn Stamp.stands_for(self, due: Tick, distant_due: Tick, now: Tick) -> Bool {
  now <= due
    and @low_bits() == due & due_mask
    and if @is_distant() { distant_due == due } else { due - now < distant_delay }
}

pub proof fn gives_its_tick(stamp: Stamp, due: Tick, distant_due: Tick, now: Tick) {
  require stamp.stands_for(due, distant_due, now)

  claim if due - now < distant_delay { stamp.delay(now) == due - now }
  claim stamp.finest_digit() == due % slots_per_wheel
}
