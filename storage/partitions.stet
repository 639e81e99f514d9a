// Keeps the partitions of a sequence one after another. This file says how they're laid out, and
// each job that's done with them has a part in partitions/.
//
// A bitmap and the high bits of an Elias-Fano form both have a one for each value, so they share
// the code that finds it. Here both are called the partition's marks. A value's rank is its index
// within the partition, and its position is where its one is among the marks.

part partitions/writing, partitions/shrinking, partitions/decoding
part partitions/reading, partitions/searching
part proofs/layout, proofs/marks, proofs/loading, proofs/seeking, proofs/stepping

import masks
import ./bit_string { BitString, Width, count_steps, counts_rise, lowest_bits }
import ./forms {
  Count, Encoding, Form, Shape, bits_for, is_rising, is_smallest, max_count, smallest_encoding,
}
import ./ints { distance }

// A search of the marks starts from the nearest of these ranks, whose positions are in the header.
const landmark_spacing = 256
const landmark_count = max_count / landmark_spacing - 1

// A partition has at most four marks for each value, so this is beyond all of them.
const no_landmark: u16 = 0xffff

// What a Header takes in memory.
pub const header_bytes = 32

// A partition ends where the next one starts, both among the values and among the bits.
pub type Header {
  pub readonly first: Int,
  pub readonly start: Size,
  bits_at: Size,
  landmarks: [u16; landmark_count],
  form: Form,
}

// The size is the number of values in all of the partitions.
pub type Partitions {
  pub readonly headers: List<Header>,
  pub readonly bits: BitString,
  pub readonly size: Size,

  // Proofs remember the values that were added, and what `open` should return for each header.
  pub readonly values: ProofOnly<List<Int>>,
  pub readonly opened: ProofOnly<List<Partition>>,
}
  claim @values.size == @size and is_rising(@values)
  claim are_headers_of(@headers, @opened)
  claim are_end_to_end(@opened, @size, @bits.size)
  claim are_runs_joined(@opened)
  claim every partition in @opened { partition.is_part_of(@values) }
  claim every partition in @opened { partition.is_in(@bits) }

// A header, along with what follows from it and from the next one.
pub data Partition {
  first: Int,
  start: Size,
  count: Size,
  form: Form,
  low_width: Width,
  lows_at: Size,
  marks_at: Size,
  end_at: Size,
  landmarks: [u16; landmark_count],
  values: ProofOnly<List<Int>> = proof_only([]),
}

// Where a value is within its partition. A run has no marks, so there the position is the rank.
pub data Spot { rank: Size, position: Size }

// The first offset is always 0, so its one is the first mark.
pub const first_spot = Spot { rank: 0, position: 0 }

// What a cursor holds if its sequence is empty.
pub const no_partition = Partition {
  first: 0,
  start: 0,
  count: 0,
  form: :run,
  low_width: 0,
  lows_at: 0,
  marks_at: 0,
  end_at: 0,
  landmarks: [no_landmark; landmark_count],
}

pub fn Partitions.new() -> Partitions {
  claim result.size == 0

  Partitions {
    headers: [],
    bits: BitString.new(),
    size: 0,
    values: proof_only([]),
    opened: proof_only([]),
  }
}

pub fn Partitions.size_in_bytes(self) -> Int {
  @headers.size * header_bytes + @bits.size_in_bytes()
}

pub inline fn Partitions.open(self, number: Size) -> Partition {
  proved require number < @headers.size
  claim identical(result, @opened[number])
  claim never panics

  proof stored_is_well_formed(@opened[number], @bits)
  Header { first, start, bits_at, landmarks, form } = @headers[number]
  (end, end_at) = if @headers.get(number + 1) is some(next) {
    (next.start, next.bits_at)
  } else {
    (@size, @bits.size)
  }

  count = end - start
  low_width = low_width_of(form)
  marks_at = bits_at + count * low_width
  Partition {
    first,
    start,
    count,
    form,
    low_width,
    lows_at: bits_at,
    marks_at,
    end_at,
    landmarks,
    values: proof_only(@opened[number].values),
  }
}

inline fn low_width_of(form: Form) -> Width {
  if form is :elias_fano(width) { width } else { 0 }
}
