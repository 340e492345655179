// A set of editions, by their numbers. It's the truth table of a condition, so two conditions are
// equivalent exactly when their sets are equal.
//
// The bitset library has the same layout, but its sets can't be a Map's keys.

// Bit b of word w stands for edition 64 * w + b. Without trailing zeros, a set has just one form.
pub type EditionSet { words: List<u64> }
  claim @words.size == 0 or @words[@words.size - 1] != 0

pub EditionSet is Equal

pub fn EditionSet.empty() -> EditionSet {
  claim every edition: Size { not result.has(edition) }

  EditionSet { words: [] }
}

// Returns the set that has only this edition.
pub fn EditionSet.only(edition: Size) -> EditionSet {
  claim every other: Size { result.has(other) == (other == edition) }

  var words = List.filled(edition / 64, u64(0))
  words.push(u64(1) << (edition % 64))
  EditionSet { words }
}

// Returns the set of all the editions whose numbers are below `count`.
pub fn EditionSet.below(count: Size) -> EditionSet {
  claim every edition: Size { result.has(edition) == (edition < count) }

  var words = List.filled(count / 64, u64.max_value())
  if count % 64 > 0 { words.push((u64(1) << (count % 64)) - 1) }
  EditionSet { words }
}

// Returns the set of the editions below `count` whose numbers have this bit set.
pub fn EditionSet.with_bit(bit: Int, count: Size) -> EditionSet {
  require 0 <= bit < 64
  claim every edition: Size {
    result.has(edition) == (edition < count and (edition >> bit) & 1 == 1)
  }

  striped = trimmed(List.filled_by(count.ceil_div(64), at => stripes(bit, at)))
  striped.intersection(EditionSet.below(count))
}

// Returns word number `at` of the endless set of numbers that have this bit set.
fn stripes(bit: Int, at: Size) -> u64 {
  require 0 <= bit < 64
  claim every offset in 0..64 {
    is_bit_set(result, offset) == (((64 * at + offset) >> bit) & 1 == 1)
  }

  match bit {
    0 => 0xaaaa_aaaa_aaaa_aaaa
    1 => 0xcccc_cccc_cccc_cccc
    2 => 0xf0f0_f0f0_f0f0_f0f0
    3 => 0xff00_ff00_ff00_ff00
    4 => 0xffff_0000_ffff_0000
    5 => 0xffff_ffff_0000_0000
    else => if (at >> (bit - 6)) & 1 == 1 { u64.max_value() } else { 0 }
  }
}

pub fn EditionSet.has(self, edition: Size) -> Bool { is_bit_set(@word(edition / 64), edition % 64) }

pub fn EditionSet.is_empty(self) -> Bool {
  claim result == every edition: Size { not @has(edition) }

  proof has_a_member(self)
  @words.is_empty()
}

// Returns an edition that's in both sets, if there is one.
pub fn EditionSet.find_shared(self, other: EditionSet) -> Size? {
  claim if result is some(edition) { @has(edition) and other.has(edition) }
  claim if result is none {
    every edition: Size { not (@has(edition) and other.has(edition)) }
  }

  for at, word in @words {
    shared = word & other.word(at)
    if shared != 0 { return 64 * at + shared.trailing_zeros() }
  }

  none
}

pub fn EditionSet.union(self, other: EditionSet) -> EditionSet {
  claim every edition: Size { result.has(edition) == (@has(edition) or other.has(edition)) }

  trimmed(List.filled_by(max(@words.size, other.words.size), at => @word(at) | other.word(at)))
}

pub fn EditionSet.intersection(self, other: EditionSet) -> EditionSet {
  claim every edition: Size {
    result.has(edition) == (@has(edition) and other.has(edition))
  }

  trimmed(List.filled_by(@words.size, at => @word(at) & other.word(at)))
}

pub fn EditionSet.difference(self, other: EditionSet) -> EditionSet {
  claim every edition: Size {
    result.has(edition) == (@has(edition) and not other.has(edition))
  }

  trimmed(List.filled_by(@words.size, at => @word(at) & ~other.word(at)))
}

// Returns the editions whose origins are in the set. `origins` has an entry for each new edition.
pub fn EditionSet.copies(self, origins: [Size?]) -> EditionSet {
  claim every edition: Size {
    result.has(edition) == (origin_of(origins, edition) is some(origin) and @has(origin))
  }

  trimmed(List.filled_by(origins.size.ceil_div(64), at => @word_of_copies(origins, at)))
}

fn EditionSet.word_of_copies(self, origins: [Size?], at: Size) -> u64 {
  require 64 * at < origins.size
  claim every bit in 0..64 {
    is_bit_set(result, bit) == (origin_of(origins, 64 * at + bit) is some(origin) and @has(origin))
  }

  var word = u64(0)
  for offset in 0..min(64, origins.size - 64 * at) {
    if origins[64 * at + offset] is some(origin) { word |= u64(Int(@has(origin))) << offset }
  }

  word
}

pub spec fn origin_of(origins: [Size?], edition: Int) -> Size? {
  if 0 <= edition < origins.size { origins[edition] } else { none }
}

// Adds `amount` to the total of each edition that's in the set.
pub fn EditionSet.add_to(self, edit totals: [Int], amount: Int) {
  claim every edition in 0..totals.size {
    totals[edition] == (old totals)[edition] + if @has(edition) { amount } else { 0 }
  }

  for edition in 0..min(totals.size, 64 * @words.size) {
    totals[edition] += amount * Int(@has(edition))  // A branch here would often be mispredicted.
  }
}

// The words past the end are the zeros that were trimmed.
fn EditionSet.word(self, at: Size) -> u64 {
  if at < @words.size { @words[at] } else { 0 }
}

fn is_bit_set(word: u64, bit: Int) -> Bool {
  require 0 <= bit < 64

  (word >> bit) & 1 == 1
}

fn trimmed(take words: List<u64>) -> EditionSet {
  claim every at: Size {
    result.word(at) == if at < old words.size { (old words)[at] } else { 0 }
  }

  last = words.find_last_where(word => word != 0) else return EditionSet.empty()
  words.truncate(last + 1)
  EditionSet { words }
}

// A set that's ready to be compared with many others. It skips its words that are zero, so for a
// few editions each comparison takes a few steps, however many options there are.
pub type Probe { pub readonly set: Frozen<EditionSet>, occupied: List<Size> }
  claim every at in 0..@set.words.size { @set.words[at] == 0 or @occupied.has(at) }

pub fn Probe.new(take set: Frozen<EditionSet>) -> Probe {
  claim result.set == old set

  var occupied = List<Size>()
  for at, word in set.words {
    if word != 0 { occupied.push(at) }
  }

  Probe { set, occupied }
}

// Returns true if no edition is in both sets.
pub fn Probe.misses(self, other: EditionSet) -> Bool {
  claim if result {
    every edition: Size { not (@set.has(edition) and other.has(edition)) }
  }

  @occupied.all(at => @set.word(at) & other.word(at) == 0)
}

// Conditions that hold in the same editions are equal, however they were made.
pub proof fn equivalent_sets_are_equal(a: EditionSet, b: EditionSet) {
  require every edition: Size { a.has(edition) == b.has(edition) }
  claim a == b

  prove every at in 0..max(a.words.size, b.words.size) { a.word(at) == b.word(at) } by {
    words_agree(a, b, at)
  }
}

// If two words differed, then so would the sets, at the lowest bit that differs.
proof fn words_agree(a: EditionSet, b: EditionSet, at: Size) {
  require at < max(a.words.size, b.words.size)
  require every edition: Size { a.has(edition) == b.has(edition) }
  claim a.word(at) == b.word(at)

  if a.word(at) != b.word(at) {
    bit = first_difference(a.word(at), b.word(at))
    prove a.has(64 * at + bit) != b.has(64 * at + bit)
  }
}

proof fn has_a_member(set: EditionSet) {
  claim set.words.size == 0 or any edition: Size { set.has(edition) }

  if set.words.size > 0 {
    at = set.words.size - 1
    prove set.has(64 * at + first_difference(set.words[at], 0))
  }
}

spec fn first_difference(a: u64, b: u64) -> Int {
  claim if a != b {
    0 <= result < 64 and is_bit_set(a, result) != is_bit_set(b, result)
  }

  (a ^ b).trailing_zeros()
}
