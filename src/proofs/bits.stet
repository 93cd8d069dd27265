// What the catalog's operations do to a word, a bit at a time.
part of catalog

proof fn sets_one_bit(word: u64, index: Size) {
  claim every at in 0..64 {
    has_bit(word | bit(index), at) == (has_bit(word, at) or at == index % 64)
  }

  claim every at in 0..64 {
    has_bit(word & ~bit(index), at) == (has_bit(word, at) and at != index % 64)
  }
}

proof fn intersects(word: u64, other: u64) {
  claim every at in 0..64 {
    has_bit(word & other, at) == (has_bit(word, at) and has_bit(other, at))
  }
}

proof fn lowest_bit(word: u64) {
  require word != 0

  claim word.trailing_zeros() < 64 and has_bit(word, word.trailing_zeros())
  claim every at in 0..word.trailing_zeros() { not has_bit(word, at) }
}
