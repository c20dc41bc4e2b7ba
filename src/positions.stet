// A set of a river's sections, with a bit for the position of each.

// The last word is never zero.
pub type Positions { pub readonly words: List<u64> = [] }

pub spec fn Positions.has(self, i: Size) -> Bool {
  i / 64 < @words.size and has_bit(@words[i / 64], i % 64)
}

pub fn Positions.new() -> Positions {
  claim every i: Size { not result.has(i) }

  Positions {}
}

pub fn Positions.of(positions: [Size]) -> Positions {
  claim every i: Size { result.has(i) == positions.has(i) }

  var set = Positions.new()
  for i in positions { set.add_word(i / 64, u64(1) << (i % 64)) }
  set
}

// Adds the sections whose bits are set in `word`, which starts at position `64 * index`.
pub fn Positions.add_word(edit self, index: Size, word: u64) {
  claim every i: Size {
    @has(i) == ((old self).has(i) or (i / 64 == index and has_bit(word, i % 64)))
  }

  if word == 0 { return }
  @words.grow_to(index + 1, 0)
  @words[index] |= word
}

// Unlike an assignment, this reuses the set's memory.
pub fn Positions.copy_from(edit self, other: Positions) {
  @words.clear()
  @words.extend(other.words)
}

// Adds a section if it's missing, and otherwise removes it.
pub inline fn Positions.flip(edit self, i: Size) {
  if i / 64 >= @words.size { @words.grow_to(i / 64 + 1, 0) }
  @words[i / 64] ^= u64(1) << (i % 64)
  while @words.last() == 0 { @words.pop() }
}

// Visits the sections that are in just one of the two sets.
pub inline fn Positions.each_difference(self, other: Positions, visit: fn(Size)) {
  for index in 0..max(@words.size, other.words.size) {
    var bits = (@words.get(index) else 0) ^ (other.words.get(index) else 0)
    while bits != 0 {
      visit(64 * index + bits.trailing_zeros())
      bits &= bits - 1
    }
  }
}

// Visits the first section of each run of neighbors, along with the one after its last.
pub inline fn Positions.each_run(self, visit: fn(Size, Size)) {
  var first: Size = 0, carry: u64 = 0
  for index, word in @words {
    shifted = (word <<% 1) | carry
    var starts = word & ~shifted, ends = ~word & shifted
    if carry != 0 and ends != 0 {
      visit(first, 64 * index + ends.trailing_zeros())
      ends &= ends - 1
    }

    while ends != 0 {
      visit(64 * index + starts.trailing_zeros(), 64 * index + ends.trailing_zeros())
      (starts, ends) = (starts & (starts - 1), ends & (ends - 1))
    }

    if starts != 0 { first = 64 * index + starts.trailing_zeros() }
    carry = word >> 63
  }

  if carry != 0 { visit(first, 64 * @words.size) }
}
