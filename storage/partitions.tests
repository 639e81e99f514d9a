fn partition_of(values: [Int]) -> Partitions {
  require 1 <= values.size <= max_count and values.is_sorted()

  var partitions = Partitions.new()
  partitions.add(values)
  partitions
}

fn Partitions.bit_text(self) -> Text {
  List.filled_by(@bits.size, at => "{@bits.field(at, 1)}").join("")
}

fn Partitions.values_in(self, number: Size) -> List<Int> {
  partition = @open(number)
  List.filled_by(partition.count, rank => {
    partition.value_at(@bits, partition.spot_of_rank(@bits, rank))
  })
}

test "the three forms, worked by hand" {
  expect partition_of([7, 8, 9]).bit_text() == ""
  expect partition_of([7, 8, 10, 13]).bit_text() == "1101001"

  // The offsets 0, 5, 5 and 30 have the low bits 0, 1, 1 and 2, and the high bits 0, 1, 1 and 7.
  expect partition_of([100, 105, 105, 130]).bit_text() == "00" + "10" + "10" + "01" + "10110000001"
}

test "a partition gives back its values" (numbers: List<Int>) {
  values = numbers.first_items(max_count).sorted()
  if not values.is_empty() { expect partition_of(values).values_in(0) == values }
}

test "neighbors in every form give back their values, on both sides of each landmark" {
  count = each(1, 2, 255, 256, 257, 513, 769, max_count)
  stretches = [
    List.filled_by(count, i => i),
    List.filled_by(count, i => 2000 + i * 7 / 2),
    List.filled_by(count, i => 9000 + i / 3),
    List.filled_by(count, i => 10_000 + i * i * i),
  ]

  var partitions = Partitions.new()
  for values in stretches { partitions.add(values) }
  for number, values in stretches { expect partitions.values_in(number) == values }
}

test "a partition can span every Int" {
  values = [Int.min_value(), -1, 0, Int.max_value()]
  expect partition_of(values).values_in(0) == values
}

test "a run isn't joined to values that only have the count and the span of one" {
  var partitions = partition_of([0, 0, 2])
  partitions.add([3, 4])
  expect partitions.values_in(0) == [0, 0, 2] and partitions.values_in(1) == [3, 4]
}

test "values are read back from their bits alone" (numbers: List<Int>) {
  values = numbers.first_items(max_count).sorted()
  if values.is_empty() { return }

  var partitions = partition_of([Int.min_value(), Int.min_value()]), at = partitions.bits.size
  partitions.add(values)
  form = partitions.open(1).form
  if form is :run { return }

  expect read_values(partitions.bits, edit at, form, values[0], values.size) == values
  expect at == partitions.bits.size
}

fn read_from(bytes: [u8], form: Form, first: Int, count: Count) -> List<Int>? {
  if form is :run { return none }

  var at: Size = 0
  read_values(BitString.from_bytes(bytes), edit at, form, first, count)
}

test "bits that run out aren't read as values" {
  expect read_from([0b1001], :bitmap, 7, 2) == [7, 10]
  expect read_from([0b1001], :bitmap, 7, 3) is none
  expect read_from([255], :elias_fano(63), 7, 2) is none
}

test "bits that give a value beyond the Ints aren't read as values" {
  expect read_from([0b1001], :bitmap, Int.max_value() - 3, 2) is not none
  expect read_from([0b1001], :bitmap, Int.max_value() - 2, 2) is none

  // The second offset is 2^63, and then 2^64, which would wrap round to 0.
  lows = List.filled(15, u8(0))
  expect read_from(lows + [0b0100_0000, 0b01], :elias_fano(63), -1, 2) == [-1, Int.max_value()]
  expect read_from(lows + [0b0100_0000, 0b10], :elias_fano(63), -1, 2) is none
}

test "a run is added without its values, and joins one that it touches" {
  var partitions = partition_of([5, 6])
  partitions.add_run(7, 1 << 50)
  partitions.add_run(1 << 51, 2)
  expect partitions.headers.size == 2 and partitions.open(0).count == (1 << 50) + 2
  expect partitions.values_in(1) == [1 << 51, (1 << 51) + 1]
}
