part of rising

// How many values a Builder collects before it chooses where to cut them.
const batch_size = 16 * max_count

// Carrying on cuts the last values again, in batches of this many. Each batch may leave a partition
// that isn't full, so a smaller one would waste more room, and a larger one more time.
const reopened_batch_size = 8 * max_count

// A value was below the one before it. The position counts from 0, and is the index that the value
// would have had.
pub data Decrease { position: Int, previous: Int, value: Int }

pub Decrease is Shown {
  fn text(self) -> Text {
    "the value at position {@position} is {@value}, which is below the {@previous} before it"
  }
}

// Builds a Sequence from a stream of values. It encodes them as they come, so the whole stream
// never has to fit in memory as plain Ints.
pub type Builder {
  partitions: Partitions,
  pending: List<Int>,
  pub readonly last: Int?,

  // Whether `finish` leaves the sequence room to grow. storage/spare_room.stet says how much.
  keeps_spare_room: Bool = false,
}
  claim is_rising(@partitions.values + @pending) and @last == (@partitions.values + @pending).last()
  // However long the stream is, less than 128 KB of it is waiting to be encoded.
  claim 8 * @pending.size < 128 * 1024

// The values that have been accepted, for claims to use.
pub spec fn Builder.values(self) -> [Int] { @partitions.values + @pending }

pub fn Builder.new() -> Builder {
  claim result.values() == [] and result.size() == 0 and result.last is none
  claim not result.keeps_spare_room

  Builder { partitions: Partitions.new(), pending: [], last: none }
}

// Returns a builder that acts as if it had been given all of the sequence's values.
pub fn Sequence.into_builder(take self) -> Builder {
  claim result.values() == (old self).values() and result.size() == (old self).size()
  claim result.last == (old self).values().last()
  claim never panics

  (number, size) = @settled_part()
  var cursor = @cursor(), pending = List<Int>()
  _ = cursor.skip_to_index(size)
  while cursor.next() is some(value) {
    invariant pending == @values()[size..cursor.index]
    decreases @size() - cursor.index

    pending.push(value)
  }

  last = @get(@size() - 1)
  var encoded = take @partitions
  encoded.truncate(number, size)
  Builder { partitions: encoded, pending, last, keeps_spare_room: true }
}

// Returns how many partitions and values stay encoded when a sequence is carried on. The later cuts
// were chosen without knowing what would come next, so they're chosen again.
fn Sequence.settled_part(self) -> (Size, Size) {
  claim @partitions.can_truncate(result.0, result.1)
  claim 0 <= @size() - result.1 < reopened_batch_size + 3 * max_count
  claim never panics

  // This moves a whole batch at a time. If it moved with every value, each step could settle one
  // more short partition, since the cuts leave any spare room in the first.
  horizon = @size() / reopened_batch_size * reopened_batch_size - 2 * max_count

  var number = @partitions.headers.size, size = @size()
  while number > 0 {
    invariant size == (@partitions.headers.get(number)?.start else @size())
      and horizon <= size <= @size()

    Partition { start, count, .. } = @partitions.open(number - 1)
    proof partitions.stored_is_well_formed(@partitions.opened[number - 1], @partitions.bits)

    // Only a run is this long. Its end is enough to be cut as a run again, and joined back on.
    if count > max_count { return (number, size - max_count) }
    if start < horizon { break }
    number -= 1
    size = start
  }

  (number, size)
}

// Returns the number of values that have been accepted.
pub fn Builder.size(self) -> Int {
  claim result == @values().size

  @partitions.size + @pending.size
}

// Adds a value, unless it's below the last one. A refusal changes nothing, so the caller may go on.
pub fn Builder.push(edit self, value: Int) fails Decrease {
  claim never panics except [partitions.too_many_values]
  claim fails == (old @last is some(previous) and value < previous)
  claim if fails Decrease(refusal) {
    refusal.position == @size() and refusal.previous == @last and refusal.value == value
  }

  claim if succeeds {
    @values() == (old self).values() + [value]
      and @size() == (old self).size() + 1
      and @last == value
      and @keeps_spare_room == old @keeps_spare_room
  } else {
    identical(self, old self)
  }

  if @last is some(previous) and value < previous {
    fail Decrease { position: @size(), previous, value }
  }

  @pending.push(value)
  @last = value
  if @pending.size == batch_size {
    encode_all_but_last_partition(edit @partitions, edit @pending)
  }
}

pub fn Builder.finish(take self) -> Sequence {
  claim never panics except [partitions.too_many_values]
  claim result.values() == (old self).values() and result.size() == (old self).size()
  claim old @keeps_spare_room or result.spare_bytes() == 0

  var encoded = take @partitions, pending = take @pending
  encode_all_but_last_partition(edit encoded, edit pending)
  if not pending.is_empty() { add_partition(edit encoded, pending) }
  Sequence.from_partitions(encoded, @keeps_spare_room)
}

// The last partition stays pending, since the values that come next may belong in it.
fn encode_all_but_last_partition(edit encoded: Partitions, edit pending: List<Int>) {
  spec all = old encoded.values + old pending
  proved require is_rising(all)
  claim encoded.values + pending == all and pending.size <= max_count

  var start: Size = 0
  cuts = choose_cuts(pending)
  for done, cut in cuts {
    invariant start == (cuts.get(done - 1) else 0) and start <= pending.size
    invariant encoded.values == all[..old encoded.size + start]

    add_partition(edit encoded, pending[start..cut])
    start = cut
  }

  pending.remove_range(0, start)
}

fn add_partition(edit encoded: Partitions, values: [Int]) {
  require 1 <= values.size <= max_count
  proved require is_rising(encoded.values + values)
  claim encoded.size == old encoded.size + values.size
    and encoded.values == old encoded.values + values

  if not encoded.has_room_for(values.size) {
    partitions.too_many_values(encoded.size + values.size)
  }

  encoded.add(values)
}
