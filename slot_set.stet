// A set of slots that finds its lowest member in a few instructions, which lets the clock jump over
// any number of empty slots.

import ./slots { Slot, slot_count }

const word_count = (slot_count + 63) / 64

pub type SlotSet {
  // There's a bit for each slot.
  words: [u64; word_count] = [0; word_count],
  // There's a bit for each of the words, which is set if that word isn't 0.
  summary: u64 = 0,
}

pub fn SlotSet.new() -> SlotSet { SlotSet {} }

pub fn SlotSet.add(edit self, slot: Slot) {
  word = slot / 64
  @words[word] |= u64(1) << (slot % 64)
  @summary |= u64(1) << word
}

pub fn SlotSet.remove(edit self, slot: Slot) {
  word = slot / 64
  @words[word] &= ~(u64(1) << (slot % 64))
  if @words[word] == 0 { @summary &= ~(u64(1) << word) }
}

pub fn SlotSet.first(self) -> Slot? {
  if @summary == 0 { return none }
  word = @summary.trailing_zeros()
  word * 64 + @words[word].trailing_zeros()
}
