// Numbers the timers of records that have used up their generations, and never repeats a number.
//
// A handle has no room for both a record's index and a count that lasts for ever. So the numbers
// come in blocks, and a number's block says which record it's for. Each record has a block of its
// own, and if it uses that up, it takes a spare one. The spares hold at least a tenth of all the
// numbers, which lasts for 290 years at a timer every 10 ns.

pub type Serial = Int where it >= 0

// The lists start as zeros, so they usually take no real memory until a record needs them.
pub type Serials {
  // The last number that each record was given, or 0 if it's had none.
  latest: List<Serial>,
  // The record that took each spare block. Those come after the records' own blocks.
  spare_owners: List<u32>,
  spares_taken: Size,
  block_bits: Int where 0 <= it < 63,
}
  claim @latest.size <= 1 << 32 and @spares_taken <= @spare_owners.size
  claim every owner in @spare_owners { owner < @latest.size }
  claim every serial in @latest { serial >> @block_bits < @latest.size + @spares_taken }

// Makes the numbers for records whose indexes go up to `last_index`.
pub fn Serials.new(last_index: u32) -> Serials {
  record_count = Int(last_index) + 1
  spare_count = record_count.ceil_div(4)
  Serials {
    latest: List.filled(record_count, 0),
    spare_owners: List.filled(spare_count, u32(0)),
    spares_taken: 0,
    block_bits: 63 - (record_count + spare_count - 1).bit_width(),
  }
}

// Gives a record a new number, in place of its last one. It panics if the record has used up its
// block and there's no spare, since a repeated number would let an old handle cancel a new timer.
pub fn Serials.issue(edit self, index: u32) -> Serial {
  claim not (old self).has_issued(result) and @has_issued(result) and @holder(result) == index
  claim every other: Serial {
    if (old self).has_issued(other) {
      @has_issued(other)
        and (@holder(other) is none
          or (@holder(other) != index and @holder(other) == (old self).holder(other)))
    }
  }

  claim @is_numbered(index)
  claim every other: u32 {
    if (old self).is_numbered(other) { @is_numbered(other) }
  }

  // Only the last spare block can end at the largest Int.
  last = max(@latest[index], Int(index) << @block_bits)
  var serial = last.checked_add(1) else panic("the timing wheel has run out of handles")
  if @owner(serial) != index {
    if @spares_taken == @spare_owners.size { panic("the timing wheel has run out of handles") }
    serial = (@latest.size + @spares_taken) << @block_bits
    @spare_owners[@spares_taken] = index
    @spares_taken += 1
  }

  @latest[index] = serial
  serial
}

// Returns the record whose latest number this is.
pub fn Serials.holder(self, serial: Serial) -> u32? {
  index = try @owner(serial)
  if @latest[index] == serial { index } else { none }
}

// Returns the last number that a record was given, or 0 if it's had none.
pub fn Serials.latest_of(self, index: u32) -> Serial { @latest.get(index) else 0 }

// Returns the record that has a number's block.
fn Serials.owner(self, serial: Serial) -> u32? {
  block = serial >> @block_bits
  if block < @latest.size { return u32(block) }
  spare = block - @latest.size
  if spare < @spares_taken { @spare_owners[spare] } else { none }
}

// What a save holds. It leaves out the spare blocks and the records that haven't been used.
pub data SavedSerials { spare_owners: List<u32>, latest: List<Serial> }

pub fn Serials.saved(self) -> SavedSerials {
  SavedSerials {
    spare_owners: copy @spare_owners[..@spares_taken],
    latest: @latest.filter(serial => serial != 0),
  }
}

// A save may say that it has used this many numbers, which leaves at least 2 × 10^16. With no
// limit, an edited save could make the very next timer panic.
const max_used = 900_000_000_000_000_000

// Returns none if the save names a record or a block that isn't there, or has used too many
// numbers.
pub fn Serials.restore(last_index: u32, saved: SavedSerials) -> Serials? {
  var serials = Serials.new(last_index)
  for owner in saved.spare_owners {
    if owner > last_index or serials.spares_taken == serials.spare_owners.size { return none }
    serials.spare_owners[serials.spares_taken] = owner
    serials.spares_taken += 1
  }

  // A block was used up for each spare that was taken, and each record is partway through another.
  var used = serials.spares_taken << serials.block_bits
  for serial in saved.latest {
    index = try serials.owner(serial)
    serials.latest[index] = serial
    used = try used.checked_add(serial % (1 << serials.block_bits))
  }

  if used <= max_used { serials } else { none }
}

// Whether a number has been used, so that no record can be given it later.
pub spec fn Serials.has_issued(self, serial: Serial) -> Bool {
  @owner(serial) is some(index) and serial <= @latest[index]
}

// Whether a record has a number that finds it.
pub spec fn Serials.is_numbered(self, index: u32) -> Bool { @holder(@latest_of(index)) == index }
