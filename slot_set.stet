// A set of slots that finds its lowest member in a few instructions, which lets the clock jump over
// any number of empty slots.

import ./slots { Slot, slot_count }

const word_count = (slot_count + 63) / 64
const summary_count = (word_count + 63) / 64

pub type SlotSet {
  // There's a bit for each slot.
  words: [u64; word_count] = [0; word_count],
  // There's a bit for each of the words, which is set if that word isn't 0.
  summaries: [u64; summary_count] = [0; summary_count],
}

pub fn SlotSet.new() -> SlotSet { SlotSet {} }

pub fn SlotSet.add(edit self, slot: Slot) {
  word = slot / 64
  @words[word] |= bit_for(slot)
  @summaries[word / 64] |= bit_for(word)
}

pub fn SlotSet.remove(edit self, slot: Slot) {
  word = slot / 64
  @words[word] &= ~bit_for(slot)
  if @words[word] == 0 { @summaries[word / 64] &= ~bit_for(word) }
}

pub fn SlotSet.first(self) -> Slot? {
  for at, summary in @summaries {
    if summary != 0 {
      word = at * 64 + summary.trailing_zeros()
      return word * 64 + @words[word].trailing_zeros()
    }
  }

  none
}

fn bit_for(position: Size) -> u64 { u64(1) << (position % 64) }
