// Says exactly how partitions are laid out, and has the lemmas that adding one needs.

part of partitions

spec fn are_headers_of(headers: [Header], opened: [Partition]) -> Bool {
  headers.size == opened.size and every number, partition in opened {
    Partition { first, start, lows_at, landmarks, form, .. } = partition
    identical(headers[number], Header { first, start, bits_at: lows_at, landmarks, form })
  }
}

// Whether the partitions cover all the values and all the bits, with no gap or overlap.
spec fn are_end_to_end(opened: [Partition], size: Int, bit_count: Int) -> Bool {
  if opened.is_empty() { return size == 0 and bit_count == 0 }

  last = opened[opened.size - 1]
  opened[0].start == 0
    and opened[0].lows_at == 0
    and last.start + last.count == size
    and last.end_at == bit_count
    and every i in 1..opened.size {
      opened[i].start == opened[i - 1].start + opened[i - 1].count
        and opened[i].lows_at == opened[i - 1].end_at
    }
}

spec fn are_runs_joined(opened: [Partition]) -> Bool {
  every i in 1..opened.size {
    not (opened[i].form is :run and opened[i - 1].is_run_up_to(opened[i].first))
  }
}

pub spec fn Partition.is_run_up_to(self, value: Int) -> Bool {
  @form is :run and @first + @count == value
}

pub spec fn Partition.is_part_of(self, values: [Int]) -> Bool {
  @count > 0 and @start + @count <= values.size and @values == values[@start..@start + @count]
}

// Whether a partition's values are stored in the bits, in their smallest form.
pub spec fn Partition.is_in(self, bits: BitString) -> Bool {
  opaque

  @is_well_formed()
    and @end_at <= bits.size
    and (@form is :run
      or are_written(bits, @lows_at, @form, @values, @count)
        and are_landmarks(@landmarks, @form, @values, @count))
}

// Whether a partition's values rise, its form is the one that's chosen for them, and its first
// value, count and places among the bits all agree with those. It says nothing of the bits.
pub spec fn Partition.is_well_formed(self) -> Bool {
  @count > 0
    and @values.size == @count
    and @first == @values[0]
    and is_rising(@values)
    and is_smallest(@form, @values)
    and (@form is :run or @count <= max_count and forms.is_chosen(@form, @values))
    and @low_width == low_width_of(@form)
    and @marks_at == @lows_at + @count * @low_width
    and @end_at == @lows_at + bits_for(@form, @values)
}

// Whether values can be a partition in this form. A proof's Ints can be too far apart for one.
spec fn is_form_for(form: Form, values: [Int]) -> Bool {
  values.size > 0
    and is_rising(values)
    and values[values.size - 1] - values[0] <= u64.max_value()
    and is_smallest(form, values)
}

spec fn offset_at(values: [Int], rank: Int) -> u64 {
  offset = (values.get(rank) else 0) - (values.first() else 0)
  if 0 <= offset <= u64.max_value() { u64(offset) } else { 0 }
}

// Where the one for the value at a rank is, among the marks.
spec fn position_of(form: Form, values: [Int], rank: Int) -> Int {
  opaque

  offset = (values.get(rank) else 0) - (values.first() else 0)
  match form {
    :run => rank
    :bitmap => offset
    :elias_fano(low_width) => (offset >> low_width) + rank
  }
}

// Whether a partition's bits have the low bits and marks of its first `count` values, and no more.
spec fn are_written(bits: BitString, at: Int, form: Form, values: [Int], count: Int) -> Bool {
  opaque

  width = low_width_of(form)
  marks_at = at + values.size * width
  0 <= count <= values.size
    and (every rank in 0..count { has_low_bits(bits, at, width, values, rank) })
    and (every i in at + count * width..marks_at { not bits.has(i) })
    and (every rank in 0..count { bits.has(marks_at + position_of(form, values, rank)) })
    and every i in marks_at..at + bits_for(form, values) {
      if bits.has(i) {
        any rank in 0..count { position_of(form, values, rank) == i - marks_at }
      }
    }
}

spec fn has_low_bits(bits: BitString, at: Int, width: Width, values: [Int], rank: Int) -> Bool {
  opaque

  0 <= rank < values.size and bits.has_field(at + rank * width, width, offset_at(values, rank))
}

spec fn are_landmarks(
  landmarks: [u16; landmark_count],
  form: Form,
  values: [Int],
  count: Int,
) -> Bool {
  every i in 0..landmark_count {
    rank = (i + 1) * landmark_spacing
    landmarks[i] == if rank < count { position_of(form, values, rank) } else { no_landmark }
  }
}

// `is_in` is opaque, so this gives a proof the part of it that doesn't read the bits.
pub proof fn stored_is_well_formed(partition: Partition, bits: BitString) {
  require partition.is_in(bits)
  claim partition.is_well_formed() and partition.marks_at <= partition.end_at <= bits.size
}

// A value's low bits and its mark are both inside its partition, and the last mark ends it.
proof fn marks_fit(form: Form, values: [Int], rank: Int) {
  spec width = low_width_of(form)
  spec mark_count = bits_for(form, values) - values.size * width

  require form is not :run, 0 <= rank < values.size, is_form_for(form, values)

  claim 0 <= rank * width and rank * width + width <= values.size * width
  claim 0 <= position_of(form, values, rank) < mark_count <= 4 * values.size
  claim position_of(form, values, 0) == 0
  claim position_of(form, values, values.size - 1) == mark_count - 1

  forms.smallest_has_few_marks(form, values)
}

proof fn low_bits_stay(
  before: BitString,
  after: BitString,
  at: Size,
  width: Width,
  values: [Int],
  rank: Int,
  count: Int,
) {
  require 0 <= rank < count, has_low_bits(before, at, width, values, rank)
  require every i in at..at + count * width { after.has(i) == before.has(i) }
  claim has_low_bits(after, at, width, values, rank)
}

proof fn one_more_is_written(
  before: BitString,
  after: BitString,
  at: Size,
  form: Form,
  values: [Int],
  rank: Int,
) {
  spec width = low_width_of(form)
  spec field_at = at + rank * width
  spec mark_at = at + values.size * width + position_of(form, values, rank)

  require form is not :run, 0 <= rank < values.size, is_form_for(form, values)
  require are_written(before, at, form, values, rank)
  require every i in at..at + bits_for(form, values) {
    after.has(i)
      == (before.has(i)
        or i == mark_at
        or field_at <= i < field_at + width and has_bit(offset_at(values, rank), i - field_at))
  }

  claim are_written(after, at, form, values, rank + 1)

  marks_fit(form, values, rank)
  prove has_low_bits(after, at, width, values, rank)
}

proof fn later_bits_leave_it_alone(partition: Partition, before: BitString, after: BitString) {
  require partition.is_in(before), partition.end_at <= after.size
  require every i in 0..partition.end_at { after.has(i) == before.has(i) }
  claim partition.is_in(after)

  Partition { count, form, low_width, lows_at, marks_at, values, .. } = partition
  if form is not :run {
    marks_fit(form, values, 0)
    prove every rank in 0..count { has_low_bits(after, lows_at, low_width, values, rank) } by {
      low_bits_stay(before, after, lows_at, low_width, values, rank, count)
    }
  }
}

proof fn runs_join(last: Partition, bits: BitString, values: [Int], longer: Partition) {
  require last.is_in(bits), last.form is :run
  require values.size > 0, forms.holds_exactly(:run, values), values[0] == last.first + last.count
  require longer.count == last.count + values.size, longer.values == last.values + values
  require identical(longer, Partition { ..last, count: longer.count, values: longer.values })
  claim longer.is_in(bits)
}

proof fn run_shortens(run: Partition, bits: BitString, shorter: Partition) {
  require run.is_in(bits), run.form is :run
  require 0 < shorter.count <= run.values.size, shorter.values == run.values[..shorter.count]
  require identical(shorter, Partition { ..run, count: shorter.count, values: shorter.values })
  claim shorter.is_in(bits)
}

// The first `number` partitions, with the last of them ending at the index `size`.
spec fn first_partitions(opened: [Partition], number: Int, size: Size) -> [Partition] {
  last = opened.get(number - 1) else return []
  count = (size - last.start).clamp(0, last.count)
  opened[..number - 1] + [Partition { ..last, count, values: last.values.first_items(count) }]
}

proof fn partitions_rise(partitions: Partitions) {
  spec opened = partitions.opened
  claim every partition in opened {
    partition.is_well_formed() and partition.lows_at <= partition.end_at <= partitions.bits.size
  }

  claim every j in 0..opened.size {
    every i in 0..j {
      opened[i].start + opened[i].count <= opened[j].start and opened[i].end_at <= opened[j].lows_at
    }
  }
}

pub proof fn starts_with_its_first(partitions: Partitions, number: Int) {
  spec header = partitions.headers[number]

  require 0 <= number < partitions.headers.size

  claim header.start < partitions.size and header.first == partitions.values[header.start]
}

pub proof fn headers_rise(partitions: Partitions) {
  spec headers = partitions.headers
  claim every j in 0..headers.size {
    every i in 0..j {
      headers[i].start < headers[j].start and headers[i].first <= headers[j].first
    }
  }
}

pub proof fn bits_add_up(partitions: Partitions, count: Int) {
  spec opened = partitions.opened

  require 0 <= count <= opened.size

  claim opened[..count].sum(partition => partition.end_at - partition.lows_at)
    == (opened.get(count)?.lows_at else partitions.bits.size)

  decreases count

  if count > 0 { bits_add_up(partitions, count - 1) }
}
