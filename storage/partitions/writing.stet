// Adds partitions at the end.

part of partitions

// The most values in a sequence. Runs take no memory, so only the range of a Size limits them.
const max_size = 1 << 56

pub fn Partitions.has_room_for(self, count: Size) -> Bool { @size + count <= max_size }

pub fn too_many_values(count: Int) -> never {
  proved require count > Size.largest()

  panic("a sequence can't hold {count} values, which is more than 2^56")
}

// Whether the partitions are those from before, and then one that has these values.
pub spec fn Partitions.has_one_more(self, before: [Partition], values: [Int]) -> Bool {
  @opened.size == before.size + 1
    and (every i, partition in before { identical(@opened[i], partition) })
    and @opened[before.size].values == values
}

// Adds a partition in its smallest form.
pub fn Partitions.add(edit self, values: [Int]) {
  require 1 <= values.size <= max_count
  proved require is_rising(@values + values) and @has_room_for(values.size)
  claim @size == old @size + values.size and @values == old @values + values
  claim forms.holds_exactly(:run, values) or @has_one_more(old @opened, values)

  shape = shape_of(values)
  Encoding { form, bits } = smallest_encoding(shape)
  proof forms.choice_is_smallest(shape, values)
  if form is :run { return @add_run(values[0], values.size) }

  spec before = self
  bits_at = @bits.size
  @bits.add_zeros(bits)
  landmarks = write_values(edit @bits, bits_at, form, values)
  @headers.push(Header { first: values[0], start: @size, bits_at, landmarks, form })

  spec added = Partition {
    first: values[0],
    start: @size,
    count: values.size,
    form,
    low_width: low_width_of(form),
    lows_at: bits_at,
    marks_at: bits_at + values.size * low_width_of(form),
    end_at: @bits.size,
    landmarks,
    values,
  }

  prove every partition in @opened { partition.is_in(@bits) } by {
    later_bits_leave_it_alone(partition, before.bits, @bits)
  }

  @opened = proof_only(@opened + [added])
  @size += values.size
  @values = proof_only(@values + values)
}

pub spec fn run_values(first: Int, count: Int) -> List<Int> {
  claim result.size == max(count, 0) and every rank, value in result { value == first + rank }

  range_list(first, first + count)
}

// Adds consecutive values. A run has no bits to search, so it can grow to any length under one
// header.
pub fn Partitions.add_run(edit self, first: Int, count: Size) {
  proved require count > 0 and @has_room_for(count) and first + count - 1 <= Int.max_value()
  proved require @values.is_empty() or @values[@size - 1] <= first
  claim @size == old @size + count and @values == old @values + run_values(first, count)
  claim (old @opened).last() is some(last) and last.is_run_up_to(first)
    or @has_one_more(old @opened, run_values(first, count))

  spec values = run_values(first, count)
  prove every value in values { Int.min_value() <= value <= Int.max_value() }
  if @ends_with_run_up_to(first) {
    spec last = @opened[@opened.size - 1]
    spec longer = Partition { ..last, count: last.count + count, values: last.values + values }

    proof stored_is_well_formed(last, @bits)
    proof runs_join(last, @bits, values, longer)
    @opened = proof_only(@opened.with_item_at(@opened.size - 1, longer))
  } else {
    landmarks = [no_landmark; landmark_count]
    @headers.push(Header { first, start: @size, bits_at: @bits.size, landmarks, form: :run })

    spec added = Partition {
      ..no_partition,
      first,
      start: @size,
      count,
      lows_at: @bits.size,
      marks_at: @bits.size,
      end_at: @bits.size,
      values,
    }

    @opened = proof_only(@opened + [added])
  }

  @size += count
  @values = proof_only(@values + values)
}

fn Partitions.ends_with_run_up_to(self, value: Int) -> Bool {
  @headers.last() is some(last)
    and last.form is :run
    and distance(last.first, value) == @size - last.start
}

fn shape_of(values: [Int]) -> Shape {
  require 1 <= values.size <= max_count
  claim result.count == values.size
  claim result.has_repeats == any i in 1..values.size { values[i] == values[i - 1] }
  claim if values[0] <= values[values.size - 1] {
    result.span == values[values.size - 1] - values[0]
  }

  var repeats = 0
  for i in 1..values.size { repeats += Int(values[i] == values[i - 1]) }

  span = distance(values[0], values[values.size - 1])
  Shape { count: values.size, span, has_repeats: repeats > 0 }
}

// Writes a partition's low bits and marks over the zeros at the end, and returns its landmarks.
fn write_values(
  edit bits: BitString,
  at: Size,
  form: Form,
  values: [Int],
) -> [u16; landmark_count] {
  proved require form is not :run and values.size <= max_count and is_form_for(form, values)
  proved require bits.size == at + bits_for(form, values)
  proved require every i in at..bits.size { not bits.has(i) }
  claim bits.size == old bits.size and every i in 0..at { bits.has(i) == (old bits).has(i) }
  claim are_written(bits, at, form, values, values.size)
  claim are_landmarks(result, form, values, values.size)

  var landmarks = [no_landmark; landmark_count]
  low_width = low_width_of(form)
  marks_at = at + values.size * low_width
  for rank, value in values {
    // The bits are exactly those of the values so far.
    invariant are_written(bits, at, form, values, rank)

    spec before = bits
    proof marks_fit(form, values, rank)
    offset = distance(values[0], value)
    position = Int(offset >> low_width) + (if form is :bitmap { 0 } else { rank })
    prove position == position_of(form, values, rank)
    bits.write_field(at + rank * low_width, low_width, offset)
    bits.set(marks_at + position)
    proof one_more_is_written(before, bits, at, form, values, rank)
    if rank > 0 and rank % landmark_spacing == 0 {
      landmarks[rank / landmark_spacing - 1] = u16(position)
    }
  }

  landmarks
}
