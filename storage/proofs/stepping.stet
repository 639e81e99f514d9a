// Lemmas for stepping from one value to the next through a word of marks.

part of partitions

// Whether the lowest one of `ahead` is the mark of a rank, and the rest are the ones after it.
spec fn Partition.starts_with_mark(self, bits: BitString, ahead: MarksAhead, rank: Int) -> Bool {
  lowest = ahead.word.trailing_zeros()
  ahead.word != 0 and ahead.position + lowest == @position(rank) and every k in 0..64 {
    has_bit(ahead.word, k) == (k >= lowest and bits.has(@marks_at + ahead.position + k))
  }
}

proof fn window_starts_with_next_mark(
  partition: Partition,
  bits: BitString,
  spot: Spot,
  ahead: MarksAhead,
) {
  spec at = partition.marks_at + ahead.position

  require partition.is_in(bits), partition.form is not :run, spot.rank + 1 < partition.count
  require bits.has(at), partition.ones_before(bits, ahead.position) == spot.rank + 1
  require every k in 0..64 { has_bit(ahead.word, k) == bits.has(at + k) }

  claim partition.starts_with_mark(bits, ahead, spot.rank + 1)

  only_mark_of_rank(partition, bits, spot.rank + 1, at)
}

proof fn next_mark_is_ahead(partition: Partition, bits: BitString, spot: Spot, ahead: MarksAhead) {
  require partition.is_in(bits), partition.form is not :run, spot.rank + 1 < partition.count
  require partition.has_spot(spot), ahead.word != 0, partition.is_ahead_of(bits, ahead, spot)
  claim partition.starts_with_mark(bits, ahead, spot.rank + 1)

  word_at = partition.marks_at + ahead.position
  after_spot = partition.marks_at + spot.position + 1
  at = word_at + ahead.word.trailing_zeros()

  bit_string.no_ones_between(bits, after_spot, at)
  mark_of_rank(partition, bits, spot.rank)
  only_mark_of_rank(partition, bits, spot.rank + 1, at)
}

proof fn clearing_moves_ahead(
  partition: Partition,
  bits: BitString,
  ahead: MarksAhead,
  spot: Spot,
) {
  spec rest = MarksAhead { ..ahead, word: masks.clear_first_set_bit(ahead.word) }

  require partition.has_spot(spot), partition.starts_with_mark(bits, ahead, spot.rank)

  claim partition.is_ahead_of(bits, rest, spot)
}
