// How much room a sequence keeps after its bits, so that it can be carried on without copying them.
// Only one that has been carried on keeps any, since it's likely to be again.

// The limit that users are promised, which is 1% of the bits. Every claim about it uses this, and
// none of the code does.
pub spec fn is_within_limit(spare_bytes: Int, bit_count: Int) -> Bool {
  0 <= 100 * 8 * spare_bytes <= bit_count
}

// How many full words there are for each spare one, at the limit and in room that's new. New room
// is less than the limit, since cutting the last values again can free some more.
const words_per_spare_at_limit = 100
const words_per_new_spare = 128

pub inline fn most_words(bit_count: Size) -> Size { bit_count / 64 / words_per_spare_at_limit }

pub inline fn new_words(bit_count: Size) -> Size { bit_count / 64 / words_per_new_spare }
