// Takes a save's checksum off and puts a right one on, as a player who edits a save would. This
// doesn't use envelope.stet, so the tests would notice a change to the checksum there.

import crc

const checksum_size = 4

pub fn without_checksum(save: [u8]) -> [u8] {
  require save.size >= checksum_size

  save[..save.size - checksum_size]
}

pub fn with_checksum(unsealed: [u8]) -> List<u8> {
  concat([unsealed, crc.crc32(0, unsealed).le_bytes()])
}

pub fn checksum_of(save: [u8]) -> u32? { save.le32(save.size - checksum_size) }
