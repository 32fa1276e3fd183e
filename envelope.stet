// The outside of a save, which says whether the rest is worth reading.
//
// A save is a signature, a version, the wheel's capacity, the contents, and a CRC-32 of all that.
// Each number takes four bytes, lowest first. Later versions have to leave the signature, the
// version and the checksum where they are, so that this one can tell their saves from damaged ones.

import crc

const signature = "WHEL"
const version: u32 = 2

const version_at = 4
const capacity_at = 8
const contents_at = 12
const checksum_size = 4

// Why a save's contents aren't worth reading.
pub type BadEnvelope = damaged | newer | too_large

// Returns the start of a save. The caller appends the contents, and then seals it.
pub fn begin(capacity: u32) -> List<u8> {
  claim has_capacity(result, capacity)

  var save = copy signature.bytes
  save.put_le32(version)
  save.put_le32(capacity)
  save
}

pub fn seal(take save: List<u8>) -> List<u8> {
  save.put_le32(crc.crc32(0, save))
  save
}

// Returns a save's version, capacity and contents.
pub fn open(save: [u8], max_capacity: Int) -> (u32, u32, [u8]) fails BadEnvelope {
  claim never allocates
  claim if succeeds { result.1 <= max_capacity and has_capacity(save, result.1) }

  sealed = save.slice(0, save.size - checksum_size) else fail :damaged
  if not sealed.starts_with(signature) { fail :damaged }
  if save.le32(sealed.size) != crc.crc32(0, sealed) { fail :damaged }

  saved_version = sealed.le32(version_at) else fail :damaged
  if saved_version > version { fail :newer }
  if saved_version == 0 { fail :damaged }

  capacity = sealed.le32(capacity_at) else fail :damaged
  if capacity > max_capacity { fail :too_large }
  (saved_version, capacity, sealed[contents_at..])
}

// Whether a save, or the start of one, gives this capacity.
pub spec fn has_capacity(save: [u8], capacity: Int) -> Bool {
  save.le32(capacity_at) is some(saved) and saved == capacity
}
