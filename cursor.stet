part of rising

// A place in a sequence, which only moves forward. It stands on the value that `next` will return.
// Once it has passed the last value, its index is the sequence's size, and it stays there.
pub type Cursor {
  sequence: read Sequence,
  pub readonly index: Size,

  // These describe the value at the index, and mean nothing once the cursor is past the end.
  value: Int,
  number: Size,
  partition: Partition,
  spot: Spot,
  ahead: MarksAhead = MarksAhead {},
}
  claim @index <= @sequence.size()
  claim if @index < @sequence.size() {
    @value == @sequence.values()[@index]
      and @index == @partition.start + @spot.rank
      and @number < @sequence.partitions.opened.size
      and identical(@partition, @sequence.partitions.opened[@number])
      and @partition.has_spot(@spot)
      and (@partition.form is :run
        or @partition.is_ahead_of(@sequence.partitions.bits, @ahead, @spot))
  }
  // A cursor never moves backward, or to another sequence.
  claim every method { @index >= old @index and identical(@sequence, old @sequence) }

// The values of the cursor's sequence, for claims to use.
pub spec fn Cursor.values(self) -> [Int] { @sequence.values() }

// Returns a cursor that stands on the first value.
pub fn Sequence.cursor(self) -> Cursor {
  claim result.index == 0 and result.values() == @values()
  claim never panics

  partition = if @is_empty() { no_partition } else { @partitions.open(0) }
  proof if not @is_empty() { partitions.starts_at_first_spot(partition, @partitions.bits) }
  Cursor {
    sequence: self,
    index: 0,
    value: partition.first,
    number: 0,
    partition,
    spot: first_spot,
  }
}

pub fn Cursor.is_done(self) -> Bool {
  claim result == (@index == @values().size)

  @index == @sequence.size()
}

// Returns the value that the cursor stands on, without moving.
pub fn Cursor.peek(self) -> Entry? {
  claim result?.value == @values().get(@index)
  claim if result is some(entry) { entry.index == @index }

  if @is_done() { none } else { Entry { index: @index, value: @value } }
}

pub Cursor is Iterator {
  // Returns the value that the cursor stands on, and moves to the one after it.
  fn next(edit self) -> Int? {
    claim result == @values().get(old @index) and @index == min(old @index + 1, @values().size)
    claim never panics

    if @is_done() { return none }

    value = @value
    if @spot.rank + 1 < @partition.count {
      var ahead = copy @ahead
      spot = @partition.spot_after(@sequence.partitions.bits, @spot, edit ahead)
      @move_to(spot, ahead)
    } else {
      @enter_partition(@number + 1)
    }

    value
  }
}

// Moves to the first value from here on that's at or above the target, and returns it without
// passing it. So a cursor that's already on such a value stays where it is. If there's no such
// value, the cursor moves past the end.
pub fn Cursor.skip_to(edit self, target: Int) -> Entry? {
  claim result == @peek()

  // It passes only values that are below the target, and all of those.
  claim every i in old @index..@index { @values()[i] < target }
  claim @index == @values().size or @values()[@index] >= target
  claim never panics

  if @is_done() or @value >= target { return @peek() }

  if @sequence.partitions.headers.get(@number + 1) is some(next) and next.first < target {
    @enter_partition(@sequence.partitions_starting_below(target) - 1)
  }

  if @partition.seek(@sequence.partitions.bits, @spot, target) is some(spot) {
    @jump_to(spot)
  } else {
    @enter_partition(@number + 1)
  }

  prove @values()[@index - 1] < target
  @peek()
}

// Returns what `predecessor` finds for the target, and moves to it without passing it. If there's
// nothing to find, or the cursor has already passed it, the cursor stays where it is.
pub fn Cursor.skip_to_predecessor(edit self, target: Int) -> Entry? {
  claim result == @sequence.predecessor(target)
  claim @index == max(old @index, result?.index else 0)
  claim if result is some(found) and found.index >= old @index { result == @peek() }
  claim never panics

  if @is_done() or @value > target { return @sequence.predecessor(target) }

  if @sequence.partitions.headers.get(@number + 1) is some(next) and next.first <= target {
    @enter_partition(@sequence.partitions_starting_up_to(target) - 1)
  }

  spot = @partition.seek_predecessor(@sequence.partitions.bits, @spot, target)

  // Without this step, the search for a proof can run out in an importer's project.
  proof partitions.one_partition_has_predecessor(@sequence.partitions, @number, spot.rank, target)
  @jump_to(spot)
  @peek()
}

// Moves to an index, and returns the value there without passing it. A cursor that's already at or
// beyond the index stays where it is. An index that's too large moves it past the end.
pub fn Cursor.skip_to_index(edit self, index: Int) -> Entry? {
  claim result == @peek() and @index == max(old @index, min(index, @values().size))
  claim never panics

  if index <= @index { return @peek() }

  if index >= @sequence.size() {
    @index = @sequence.size()
    return none
  }

  if index >= @partition.start + @partition.count {
    @enter_partition(@sequence.partition_of_index(index))
  }

  @jump_to(@partition.spot_of_rank(@sequence.partitions.bits, index - @partition.start))
  @peek()
}

// Moves to the first value of a later partition, or past the end if there's no such partition.
fn Cursor.enter_partition(edit self, number: Size) {
  spec headers = (old @sequence).partitions.headers
  proved require not @is_done() and @number < number <= headers.size
  claim @index == (headers.get(number)?.start else @sequence.size())
  claim number == headers.size
    or @number == number
      and @value == headers[number].first
      and @spot == first_spot
      and not @is_done()
  claim never panics

  if number == @sequence.partitions.headers.size {
    @index = @sequence.size()
    return
  }

  partition = @sequence.partitions.open(number)
  proof partitions.starts_at_first_spot(partition, @sequence.partitions.bits)
  @number = number
  @partition = partition
  @spot = first_spot
  @ahead = MarksAhead {}
  @value = partition.first
  @index = partition.start
}

inline fn Cursor.jump_to(edit self, spot: Spot) {
  proved require not @is_done() and @partition.has_spot(spot) and spot.rank >= @spot.rank
  claim @index == old @partition.start + spot.rank and not @is_done()
  claim never panics

  @move_to(spot, MarksAhead {})
}

inline fn Cursor.move_to(edit self, spot: Spot, ahead: MarksAhead) {
  proved require not @is_done() and @partition.has_spot(spot) and spot.rank >= @spot.rank
  proved require @partition.form is :run
    or @partition.is_ahead_of(@sequence.partitions.bits, ahead, spot)
  claim @index == old @partition.start + spot.rank and not @is_done()
  claim never panics

  @value = @partition.value_at(@sequence.partitions.bits, spot)
  @spot = spot
  @ahead = ahead
  @index = @partition.start + spot.rank
}
