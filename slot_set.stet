// A set of one wheel's slots. It finds the next member in a few instructions, which lets the clock
// jump over any number of empty slots.

import ./slots { Digit, slots_per_wheel }

const word_count = slots_per_wheel / 64

pub type SlotSet {
  // There's a bit for each slot.
  words: [u64; word_count] = [0; word_count],
  // There's a bit for each of the words, which is set if that word isn't 0.
  summary: u16 = 0,
}
  claim every word in 0..word_count { ((@summary >> word) & 1 != 0) == (@words[word] != 0) }

pub fn SlotSet.new() -> SlotSet {
  claim every digit: Digit { not result.has(digit) }

  SlotSet {}
}

pub fn SlotSet.has(self, digit: Digit) -> Bool { (@words[digit / 64] >> (digit % 64)) & 1 != 0 }

pub fn SlotSet.add(edit self, digit: Digit) {
  claim every other: Digit { @has(other) == (other == digit or (old self).has(other)) }

  word = digit / 64
  @words[word] |= u64(1) << (digit % 64)
  @summary |= u16(1) << word
}

pub fn SlotSet.remove(edit self, digit: Digit) {
  claim every other: Digit { @has(other) == (other != digit and (old self).has(other)) }

  word = digit / 64
  @words[word] &= ~(u64(1) << (digit % 64))
  if @words[word] == 0 { @summary &= ~(u16(1) << word) }
}

// Returns how many steps around the wheel it is from `digit` to a member, which is 0 if it's one.
pub inline fn SlotSet.steps_from(self, digit: Digit) -> Digit? {
  claim if result is some(steps) { @has((digit + steps) % slots_per_wheel) }
  claim every member: Digit {
    if @has(member) {
      result is some(steps) and steps <= (member - digit).floor_mod(slots_per_wheel)
    }
  }

  if @summary == 0 { return none }
  rest_of_word = @words[digit / 64] >> (digit % 64)
  if rest_of_word != 0 { return rest_of_word.trailing_zeros() }

  next_word = (digit / 64 + 1) % word_count
  word = (next_word + @summary.rotate_right(next_word).trailing_zeros()) % word_count
  proof {
    nearest_word(@summary, next_word, word)
    lowest_bit(@words[word], 0)
  }

  (word * 64 + @words[word].trailing_zeros() - digit) & (slots_per_wheel - 1)
}

proof fn lowest_bit(bits: u64, from: Int) {
  require 0 <= from < 64

  spec lowest = from + (bits >> from).trailing_zeros()

  claim if bits >> from != 0 { lowest < 64 and (bits >> lowest) & 1 != 0 }
  claim every at in from..64 {
    if (bits >> at) & 1 != 0 { bits >> from != 0 and lowest <= at }
  }
}

proof fn nearest_word(summary: u16, from: Int, word: Int) {
  require summary != 0, 0 <= from < word_count
  require word == (from + summary.rotate_right(from).trailing_zeros()) % word_count

  claim (summary >> word) & 1 != 0
  claim every other in 0..word_count {
    if (summary >> other) & 1 != 0 {
      (word - from).floor_mod(word_count) <= (other - from).floor_mod(word_count)
    }
  }
}
