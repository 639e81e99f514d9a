// Encodes the partitions of a sequence one after another, and reads a value back out of one.
//
// A bitmap and the high bits of an Elias-Fano form both have a one for each value, so they share
// the code that finds it. Here both are called the partition's marks. A value's rank is its index
// within the partition, and its position is where its one is among the marks.

part partitions/reading, partitions/searching
part proofs/layout, proofs/marks, proofs/loading, proofs/seeking, proofs/stepping

import masks
import ./bit_string { BitString, Width, count_steps, counts_rise, lowest_bits }
import ./forms {
  Count, Encoding, Form, Shape, bits_for, is_rising, is_smallest, max_count, smallest_encoding,
}
import ./ints { distance }

// A search of the marks starts from the nearest of these ranks, whose positions are in the header.
const landmark_spacing = 256
const landmark_count = max_count / landmark_spacing - 1

// A partition has at most four marks for each value, so this is beyond all of them.
const no_landmark: u16 = 0xffff

// What a Header takes in memory.
pub const header_bytes = 32

// A partition ends where the next one starts, both among the values and among the bits.
pub type Header {
  pub readonly first: Int,
  pub readonly start: Size,
  bits_at: Size,
  landmarks: [u16; landmark_count],
  form: Form,
}

// The size is the number of values in all of the partitions.
pub type Partitions {
  pub readonly headers: List<Header>,
  pub readonly bits: BitString,
  pub readonly size: Size,

  // Proofs remember the values that were added, and what `open` should return for each header.
  pub readonly values: ProofOnly<List<Int>>,
  pub readonly opened: ProofOnly<List<Partition>>,
}
  claim @values.size == @size and is_rising(@values)
  claim are_headers_of(@headers, @opened)
  claim are_end_to_end(@opened, @size, @bits.size)
  claim are_runs_joined(@opened)
  claim every partition in @opened { partition.is_part_of(@values) }
  claim every partition in @opened { partition.is_in(@bits) }

// A header, along with what follows from it and from the next one.
pub data Partition {
  first: Int,
  start: Size,
  count: Size,
  form: Form,
  low_width: Width,
  lows_at: Size,
  marks_at: Size,
  end_at: Size,
  landmarks: [u16; landmark_count],
  values: ProofOnly<List<Int>> = proof_only([]),
}

// Where a value is within its partition. A run has no marks, so there the position is the rank.
pub data Spot { rank: Size, position: Size }

// The first offset is always 0, so its one is the first mark.
pub const first_spot = Spot { rank: 0, position: 0 }

// What a cursor holds if its sequence is empty.
pub const no_partition = Partition {
  first: 0,
  start: 0,
  count: 0,
  form: :run,
  low_width: 0,
  lows_at: 0,
  marks_at: 0,
  end_at: 0,
  landmarks: [no_landmark; landmark_count],
}

pub fn Partitions.new() -> Partitions {
  claim result.size == 0

  Partitions {
    headers: [],
    bits: BitString.new(),
    size: 0,
    values: proof_only([]),
    opened: proof_only([]),
  }
}

// Whether the partitions are those from before, and then one that has these values.
pub spec fn Partitions.has_one_more(self, before: [Partition], values: [Int]) -> Bool {
  @opened.size == before.size + 1
    and (every i, partition in before { identical(@opened[i], partition) })
    and @opened[before.size].values == values
}

// Adds a partition in its smallest form.
pub fn Partitions.add(edit self, values: [Int]) {
  require 1 <= values.size <= max_count
  proved require is_rising(@values + values) and @has_room_for(values.size)
  claim @size == old @size + values.size and @values == old @values + values
  claim forms.holds_exactly(:run, values) or @has_one_more(old @opened, values)

  shape = shape_of(values)
  Encoding { form, bits } = smallest_encoding(shape)
  proof forms.choice_is_smallest(shape, values)
  if form is :run { return @add_run(values[0], values.size) }

  spec before = self
  bits_at = @bits.size
  @bits.add_zeros(bits)
  landmarks = write_values(edit @bits, bits_at, form, values)
  @headers.push(Header { first: values[0], start: @size, bits_at, landmarks, form })

  spec added = Partition {
    first: values[0],
    start: @size,
    count: values.size,
    form,
    low_width: low_width_of(form),
    lows_at: bits_at,
    marks_at: bits_at + values.size * low_width_of(form),
    end_at: @bits.size,
    landmarks,
    values,
  }

  prove every partition in @opened { partition.is_in(@bits) } by {
    later_bits_leave_it_alone(partition, before.bits, @bits)
  }

  @opened = proof_only(@opened + [added])
  @size += values.size
  @values = proof_only(@values + values)
}

pub spec fn run_values(first: Int, count: Int) -> List<Int> {
  claim result.size == max(count, 0) and every rank, value in result { value == first + rank }

  range_list(first, first + count)
}

// Adds consecutive values. A run has no bits to search, so it can grow to any length under one
// header.
pub fn Partitions.add_run(edit self, first: Int, count: Size) {
  proved require count > 0 and @has_room_for(count) and first + count - 1 <= Int.max_value()
  proved require @values.is_empty() or @values[@size - 1] <= first
  claim @size == old @size + count and @values == old @values + run_values(first, count)
  claim (old @opened).last() is some(last) and last.is_run_up_to(first)
    or @has_one_more(old @opened, run_values(first, count))

  spec values = run_values(first, count)
  prove every value in values { Int.min_value() <= value <= Int.max_value() }
  if @ends_with_run_up_to(first) {
    spec last = @opened[@opened.size - 1]
    spec longer = Partition { ..last, count: last.count + count, values: last.values + values }

    proof has_sizes(last, @bits)
    proof runs_join(last, @bits, values, longer)
    @opened = proof_only(@opened.with_item_at(@opened.size - 1, longer))
  } else {
    landmarks = [no_landmark; landmark_count]
    @headers.push(Header { first, start: @size, bits_at: @bits.size, landmarks, form: :run })

    spec added = Partition {
      ..no_partition,
      first,
      start: @size,
      count,
      lows_at: @bits.size,
      marks_at: @bits.size,
      end_at: @bits.size,
      values,
    }

    @opened = proof_only(@opened + [added])
  }

  @size += count
  @values = proof_only(@values + values)
}

// Whether the first `size` values fill `number` partitions. Only a run can be cut short.
pub spec fn Partitions.can_truncate(self, number: Int, size: Int) -> Bool {
  if number == 0 { return size == 0 }

  @opened.get(number - 1) is some(last)
    and last.start < size <= last.start + last.count
    and (last.form is :run or size == last.start + last.count)
}

// Keeps just the first `size` values, which are in the first `number` partitions.
pub fn Partitions.truncate(edit self, number: Size, size: Size) {
  proved require @can_truncate(number, size)
  claim @size == size and @values == (old @values)[..size]

  spec before = self
  proof partitions_rise(self)
  if @headers.get(number) is some(header) { @bits.truncate(header.bits_at) }
  @headers.truncate(number)

  spec kept = first_partitions(@opened, number, size)
  prove every i, partition in kept { partition.is_in(@bits) } by {
    later_bits_leave_it_alone(@opened[i], before.bits, @bits)
    if partition.count < @opened[i].count { run_shortens(@opened[i], @bits, partition) }
  }

  @opened = proof_only(kept)
  @size = size
  @values = proof_only(@values[..size])
}

// The most values in a sequence. Runs take no memory, so only the range of a Size limits them.
const max_size = 1 << 56

pub fn Partitions.has_room_for(self, count: Size) -> Bool { @size + count <= max_size }

pub fn too_many_values(count: Int) -> never {
  proved require count > Size.largest()

  panic("a sequence can't hold {count} values, which is more than 2^56")
}

fn Partitions.ends_with_run_up_to(self, value: Int) -> Bool {
  @headers.last() is some(last)
    and last.form is :run
    and distance(last.first, value) == @size - last.start
}

fn shape_of(values: [Int]) -> Shape {
  require 1 <= values.size <= max_count
  claim result.count == values.size
  claim result.has_repeats == any i in 1..values.size { values[i] == values[i - 1] }
  claim if values[0] <= values[values.size - 1] {
    result.span == values[values.size - 1] - values[0]
  }

  var repeats = 0
  for i in 1..values.size { repeats += Int(values[i] == values[i - 1]) }

  span = distance(values[0], values[values.size - 1])
  Shape { count: values.size, span, has_repeats: repeats > 0 }
}

// Writes a partition's low bits and marks over the zeros at the end, and returns its landmarks.
fn write_values(
  edit bits: BitString,
  at: Size,
  form: Form,
  values: [Int],
) -> [u16; landmark_count] {
  proved require form is not :run and values.size <= max_count and is_form_for(form, values)
  proved require bits.size == at + bits_for(form, values)
  proved require every i in at..bits.size { not bits.has(i) }
  claim bits.size == old bits.size and every i in 0..at { bits.has(i) == (old bits).has(i) }
  claim are_written(bits, at, form, values, values.size)
  claim are_landmarks(result, form, values, values.size)

  var landmarks = [no_landmark; landmark_count]
  low_width = low_width_of(form)
  marks_at = at + values.size * low_width
  for rank, value in values {
    // The bits are exactly those of the values so far.
    invariant are_written(bits, at, form, values, rank)

    spec before = bits
    proof marks_fit(form, values, rank)
    offset = distance(values[0], value)
    position = Int(offset >> low_width) + (if form is :bitmap { 0 } else { rank })
    prove position == position_of(form, values, rank)
    bits.write_field(at + rank * low_width, low_width, offset)
    bits.set(marks_at + position)
    proof one_more_is_written(before, bits, at, form, values, rank)
    if rank > 0 and rank % landmark_spacing == 0 {
      landmarks[rank / landmark_spacing - 1] = u16(position)
    }
  }

  landmarks
}

// Undoes `write_values`, and moves `at` past the partition. The bits may be forged, so it returns
// none if they run out or give a value that isn't an Int. It doesn't test the values' order.
pub fn read_values(
  bits: BitString,
  edit at: Size,
  form: Form,
  first: Int,
  count: Count,
) -> List<Int>? {
  proved require form is not :run
  claim if result is some(values) { values.size == count }
  claim every written: Partition {
    if written.is_at(bits, old at, form, first, count) {
      result is some(values) and values == written.values and at == written.end_at
    }
  }

  claim never panics

  low_width = low_width_of(form)
  prove every written: Partition {
    if written.is_at(bits, at, form, first, count) {
      written.has_marks_at(bits, at + count * low_width)
    }
  } by {
    marks_are_there(written, bits)
  }

  marks_at = try Size.of(at + count * low_width)
  var values = try bits.first_ones(marks_at, count)
  end_at = values[count - 1] + 1
  prove every written: Partition {
    if written.is_at(bits, at, form, first, count) { written.has_marks(values) }
  } by {
    first_ones_are_marks(written, bits, values)
  }

  // Each mark is replaced by its value.
  room = distance(first, Int.max_value())
  spec marks = values
  for rank in 0..count {
    invariant values.size == count and every i in rank..count { values[i] == marks[i] }
    invariant every written: Partition {
      if written.is_at(bits, at, form, first, count) { values[..rank] == written.values[..rank] }
    }

    high = u64(values[rank] - marks_at - (if form is :bitmap { 0 } else { rank }))
    offset = (high <<% low_width) | bits.field(at + rank * low_width, low_width)
    prove every written: Partition {
      if written.is_at(bits, at, form, first, count) {
        offset >> low_width == high and first + offset == written.values[rank]
      }
    } by {
      mark_gives_offset(written, bits, rank, high)
    }

    if offset >> low_width != high or offset > room { return none }
    values[rank] = first +% Int.wrap(offset)
  }

  at = end_at
  values
}

inline fn low_width_of(form: Form) -> Width {
  if form is :elias_fano(width) { width } else { 0 }
}

// Gives back the spare room, or all but a little among the bits.
pub fn Partitions.trim(edit self, keeps_spare_room: Bool) {
  claim @is_trimmed_from(old self, keeps_spare_room)

  spec before = @bits
  @headers.shrink_to_fit()
  @bits.trim(keeps_spare_room)
  prove every partition in @opened { partition.is_in(@bits) } by {
    later_bits_leave_it_alone(partition, before, @bits)
  }
}

// Whether only the spare room has changed, and that's within its limit.
pub spec fn Partitions.is_trimmed_from(self, before: Partitions, keeps_spare_room: Bool) -> Bool {
  @values == before.values
    and identical(@opened, before.opened)
    and @bits.bytes() == before.bits.bytes()
    and @bits.is_trimmed(keeps_spare_room)
}

pub fn Partitions.size_in_bytes(self) -> Int {
  @headers.size * header_bytes + @bits.size_in_bytes()
}

pub inline fn Partitions.open(self, number: Size) -> Partition {
  proved require number < @headers.size
  claim identical(result, @opened[number])
  claim never panics

  proof has_sizes(@opened[number], @bits)
  Header { first, start, bits_at, landmarks, form } = @headers[number]
  (end, end_at) = if @headers.get(number + 1) is some(next) {
    (next.start, next.bits_at)
  } else {
    (@size, @bits.size)
  }

  count = end - start
  low_width = low_width_of(form)
  marks_at = bits_at + count * low_width
  Partition {
    first,
    start,
    count,
    form,
    low_width,
    lows_at: bits_at,
    marks_at,
    end_at,
    landmarks,
    values: proof_only(@opened[number].values),
  }
}
