// A set of one wheel's slots. It finds the next member in a few instructions, which lets the clock
// jump over any number of empty slots.

import ./slots { Digit, slots_per_wheel }

const word_count = slots_per_wheel / 64

pub type SlotSet {
  // There's a bit for each slot.
  words: [u64; word_count] = [0; word_count],
  // There's a bit for each of the words, which is set if that word isn't 0.
  summary: u16 = 0,
}

pub fn SlotSet.new() -> SlotSet { SlotSet {} }

pub fn SlotSet.has(self, digit: Digit) -> Bool { (@words[digit / 64] >> (digit % 64)) & 1 != 0 }

pub fn SlotSet.add(edit self, digit: Digit) {
  word = digit / 64
  @words[word] |= u64(1) << (digit % 64)
  @summary |= u16(1) << word
}

pub fn SlotSet.remove(edit self, digit: Digit) {
  word = digit / 64
  @words[word] &= ~(u64(1) << (digit % 64))
  if @words[word] == 0 { @summary &= ~(u16(1) << word) }
}

// Returns how many steps around the wheel it is from `digit` to a member, which is 0 if it's one.
pub inline fn SlotSet.steps_from(self, digit: Digit) -> Digit? {
  if @summary == 0 { return none }
  rest_of_word = @words[digit / 64] >> (digit % 64)
  if rest_of_word != 0 { return rest_of_word.trailing_zeros() }

  next_word = (digit / 64 + 1) % word_count
  word = (next_word + @summary.rotate_right(next_word).trailing_zeros()) % word_count
  (word * 64 + @words[word].trailing_zeros() - digit) & (slots_per_wheel - 1)
}
