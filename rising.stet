// Stores nondecreasing integers, such as file offsets or record numbers, in a few bits each, and
// reads them without unpacking the rest.
//
// A sequence is cut into partitions, and each is a run, a bitmap or an Elias-Fano code, whichever
// is smallest. storage/forms.stet describes the three.

pub module

// These cover storage/ too. The only panic that's left is `too_many_values`.
must only panic explicitly
must terminate
must be proved

part builder, cursor, saving

import ./storage/bit_string
import ./storage/contents
import ./storage/cuts { choose_cuts }
import ./storage/directory { Directory }
import ./storage/forms { bits_for, is_rising, is_smallest, max_count }
import ./storage/frame
import ./storage/partitions { MarksAhead, Partition, Partitions, Spot, first_spot, no_partition }
import ./storage/spare_room

// Integers that never decrease. Make one with `Sequence.of` or a Builder, or load one that was
// saved. It can't be changed.
pub type Sequence { partitions: Partitions, by_start: Directory, by_first: Directory }
  claim @by_start.keys == @partitions.headers.map(header => Int(header.start))
  claim @by_first.keys == @partitions.headers.map(header => header.first)
  claim spare_room.is_within_limit(@partitions.bits.spare_bytes(), @partitions.bits.size)

// The values that were put in, for claims to use. They aren't kept as a list.
pub spec fn Sequence.values(self) -> [Int] { @partitions.values }

// The room that it keeps for more values, for claims to use. It has none unless it was carried on.
pub spec fn Sequence.spare_bytes(self) -> Int { @partitions.bits.spare_bytes() }

// A value, and where it is in its sequence.
pub data Entry { index: Size, value: Int }

// One of `:run`, `:bitmap` and `:elias_fano(low_width)`.
pub type Form = forms.Form

// A number of bits, from 0 to 63.
pub type Width = bit_string.Width

// Says how the `count` values from the index `start` are stored. The bits don't include a header.
pub data PartitionInfo { start: Size, count: Size, form: Form, bits: Size }

pub fn Sequence.of(values: [Int]) -> Sequence fails Decrease {
  claim never panics except [partitions.too_many_values]
  claim fails == not values.is_sorted()
  claim if fails Decrease { position, previous, value } {
    0 < position < values.size
      and values[..position].is_sorted()
      and previous == values[position - 1]
      and value == values[position]
      and value < previous
  }

  claim if succeeds { result.values() == values and result.size() == values.size }
  claim if succeeds { result.spare_bytes() == 0 }

  var builder = Builder.new()
  for position, value in values {
    invariant builder.values() == values[..position] and not builder.keeps_spare_room

    builder.push(value)
  }

  builder.finish()
}

fn Sequence.from_partitions(take encoded: Partitions, keeps_spare_room: Bool) -> Sequence {
  claim result.partitions.is_trimmed_from(old encoded, keeps_spare_room)

  encoded.trim(keeps_spare_room)
  proof partitions.headers_rise(encoded)
  by_start = Directory.new(encoded.headers.map(header => header.start))
  by_first = Directory.new(encoded.headers.map(header => header.first))
  Sequence { partitions: encoded, by_start, by_first }
}

// Returns the number of values, counting each repeat.
pub fn Sequence.size(self) -> Size {
  claim result == @values().size

  @partitions.size
}

pub fn Sequence.is_empty(self) -> Bool {
  claim result == @values().is_empty()

  @size() == 0
}

// Returns the value at an index, or none if the index is out of range.
pub fn Sequence.get(self, index: Int) -> Int? {
  claim result == @values().get(index)
  claim never panics

  if not (0 <= index < @size()) { return none }
  partition = @partitions.open(@partition_of_index(index))
  spot = partition.spot_of_rank(@partitions.bits, index - partition.start)
  partition.value_at(@partitions.bits, spot)
}

// Finds the first value at or above the target. If that value is repeated, this is its first index.
pub fn Sequence.successor(self, target: Int) -> Entry? {
  claim (result is none) == every value in @values() { value < target }
  claim if result is some(found) {
    @values().get(found.index) == found.value
      and found.value >= target
      and every i in 0..found.index { @values()[i] < target }
  }

  claim never panics

  // A partition that starts with the target may not have its first copy, so look in the one before.
  below = @partitions_starting_below(target)
  proof if below < @partitions.headers.size { partitions.starts_with_its_first(@partitions, below) }
  if below > 0 {
    partition = @partitions.open(below - 1)
    proof partitions.starts_at_first_spot(partition, @partitions.bits)
    if partition.seek(@partitions.bits, first_spot, target) is some(spot) {
      value = partition.value_at(@partitions.bits, spot)
      return Entry { index: partition.start + spot.rank, value }
    }
  }

  next = try @partitions.headers.get(below)
  Entry { index: next.start, value: next.first }
}

// Finds the last value at or below the target. If that value is repeated, this is its last index.
pub fn Sequence.predecessor(self, target: Int) -> Entry? {
  claim (result is none) == every value in @values() { value > target }
  claim if result is some(found) {
    @values().get(found.index) == found.value
      and found.value <= target
      and every i in found.index + 1..@size() { @values()[i] > target }
  }

  claim never panics

  reached = @partitions_starting_up_to(target)
  if reached == 0 { return none }

  partition = @partitions.open(reached - 1)
  spot = partition.seek_predecessor(@partitions.bits, first_spot, target)
  Entry { index: partition.start + spot.rank, value: partition.value_at(@partitions.bits, spot) }
}

inline fn Sequence.partitions_starting_below(self, target: Int) -> Size {
  claim result <= @partitions.headers.size
  claim every number, header in @partitions.headers { (number < result) == (header.first < target) }
  claim never panics

  @by_first.count_below(target, @partitions.headers, header => header.first)
}

inline fn Sequence.partitions_starting_up_to(self, target: Int) -> Size {
  claim result <= @partitions.headers.size
  claim every number, header in @partitions.headers {
    (number < result) == (header.first <= target)
  }

  claim never panics

  if target == Int.max_value() { return @partitions.headers.size }
  @partitions_starting_below(target + 1)
}

inline fn Sequence.partition_of_index(self, index: Size) -> Size {
  spec opened = @partitions.opened
  proved require index < @size()
  claim result < opened.size
    and opened[result].start <= index < opened[result].start + opened[result].count

  claim never panics

  @by_start.count_below(index + 1, @partitions.headers, header => header.start) - 1
}

// Returns how much the sequence keeps on the heap, including what it uses to find a partition, and
// any spare room.
pub fn Sequence.size_in_bytes(self) -> Int {
  // Beside its bits, each partition takes from 32 to 40 bytes, and the whole up to 64 more. The
  // spare room is at most 1% of the bits.
  spec bits = @layout().sum(partition => partition.bits)
  spec count = @layout().size
  claim bits + 8 * 32 * count <= 8 * (result - @spare_bytes()) <= bits + 8 * (40 * count + 64)
    and spare_room.is_within_limit(@spare_bytes(), bits)
  claim never panics

  proof partitions.bits_add_up(@partitions, count)
  @partitions.size_in_bytes() + @by_start.size_in_bytes() + @by_first.size_in_bytes()
}

// Describes each partition, in order.
pub fn Sequence.layout(self) -> List<PartitionInfo> {
  claim never panics

  // Each value is in exactly one partition.
  claim every number, partition in result {
    partition.count > 0
      and partition.start + partition.count == (result.get(number + 1)?.start else @size())
  }

  claim (result.first()?.start else @size()) == 0

  // No form that can hold a partition's values is smaller than the one that it has.
  claim every partition in result {
    end = partition.start + partition.count
    end <= @size()
      and is_smallest(partition.form, @values()[partition.start..end])
      and partition.bits == bits_for(partition.form, @values()[partition.start..end])
  }

  // Two runs that touch are one partition.
  claim every number in 1..result.size {
    start = result[number].start
    if result[number - 1].form is :run and result[number].form is :run {
      0 < start < @size() and @values()[start] != @values()[start - 1] + 1
    }
  }

  // Those are the partitions that it really has, and the bits that they really take.
  claim result.size == @partitions.opened.size and every number, partition in @partitions.opened {
    result[number].bits == partition.end_at - partition.lows_at
      and result[number].start == partition.start
      and result[number].count == partition.count
      and result[number].form == partition.form
  }

  prove every partition in @partitions.opened {
    partition.is_well_formed() and partition.lows_at <= partition.end_at
  } by {
    partitions.stored_is_well_formed(partition, @partitions.bits)
  }

  List.filled_by(@partitions.headers.size, number => {
    Partition { start, count, form, lows_at, end_at, .. } = @partitions.open(number)
    PartitionInfo { start, count, form, bits: end_at - lows_at }
  })
}
