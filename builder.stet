part of rising

// How many values a Builder collects before it chooses where to cut them.
const batch_size = 16 * max_count

// A value was below the one before it. The position counts from 0, and is the index that the value
// would have had.
pub data Decrease { position: Int, previous: Int, value: Int }

pub Decrease is Shown {
  fn text(self) -> Text {
    "the value at position {@position} is {@value}, which is below the {@previous} before it"
  }
}

// Builds a Sequence from a stream of values. It encodes them as they come, so the whole stream
// never has to fit in memory as plain Ints.
pub type Builder { partitions: Partitions, pending: List<Int>, pub readonly last: Int? }

pub fn Builder.new() -> Builder {
  claim result.size() == 0 and result.last is none

  Builder { partitions: Partitions.new(), pending: [], last: none }
}

// Returns the number of values that have been accepted.
pub fn Builder.size(self) -> Int { @partitions.size + @pending.size }

// Adds a value, unless it's below the last one. A refusal changes nothing, so the caller may go on.
pub fn Builder.push(edit self, value: Int) fails Decrease {
  claim fails == (old @last is some(previous) and value < previous)
  claim if fails Decrease(refusal) {
    refusal.position == @size() and refusal.previous == @last and refusal.value == value
  }

  claim if succeeds {
    @size() == (old self).size() + 1 and @last == value
  } else {
    identical(self, old self)
  }

  if @last is some(previous) and value < previous {
    fail Decrease { position: @size(), previous, value }
  }

  @pending.push(value)
  @last = value
  if @pending.size == batch_size { @encode_all_but_last_partition() }
}

pub fn Builder.finish(take self) -> Sequence {
  claim result.size() == (old self).size()

  @encode_all_but_last_partition()
  if not @pending.is_empty() { @partitions.add(@pending) }
  @partitions.shrink_to_fit()
  count = @partitions.headers.size
  by_start = Directory.new(count, number => @partitions.headers[number].start)
  by_first = Directory.new(count, number => @partitions.headers[number].first)
  Sequence { partitions: @partitions, by_start, by_first }
}

// The last partition stays pending, since the values that come next may belong in it.
fn Builder.encode_all_but_last_partition(edit self) {
  claim @size() == (old self).size() and @last == old @last

  var start: Size = 0
  for cut in choose_cuts(@pending) {
    @partitions.add(@pending[start..cut])
    start = cut
  }

  @pending.remove_range(0, start)
}
