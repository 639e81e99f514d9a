part of rising

// A place in a sequence, which only moves forward. It stands on the value that `next` will return.
// Once it has passed the last value, its index is the sequence's size, and it stays there.
pub type Cursor {
  sequence: read Sequence,
  pub readonly index: Size,

  // These describe the value at the index, and mean nothing once the cursor is past the end.
  value: Int,
  number: Size,
  partition: Partition,
  spot: Spot,
  ahead: MarksAhead = MarksAhead {},
}
  claim every pub method { @index >= old @index }

// Returns a cursor that stands on the first value.
pub fn Sequence.cursor(self) -> Cursor {
  claim result.index == 0

  partition = if @is_empty() { no_partition } else { @partitions.open(0) }
  Cursor {
    sequence: self,
    index: 0,
    value: partition.first,
    number: 0,
    partition,
    spot: first_spot,
  }
}

pub fn Cursor.is_done(self) -> Bool { @index == @sequence.size() }

// Returns the value that the cursor stands on, without moving.
pub fn Cursor.peek(self) -> Entry? {
  if @is_done() { none } else { Entry { index: @index, value: @value } }
}

pub Cursor is Iterator {
  // Returns the value that the cursor stands on, and moves to the one after it.
  fn next(edit self) -> Int? {
    if @is_done() { return none }

    value = @value
    if @spot.rank + 1 < @partition.count {
      @move_to(@partition.spot_after(@sequence.partitions.bits, @spot, edit @ahead))
    } else {
      @enter_partition(@number + 1)
    }

    value
  }
}

// Moves to the first value from here on that's at or above the target, and returns it without
// passing it. So a cursor that's already on such a value stays where it is. If there's no such
// value, the cursor moves past the end.
pub fn Cursor.skip_to(edit self, target: Int) -> Entry? {
  claim if (old self).peek() is some(entry) and entry.value >= target {
    result == entry and @index == entry.index
  }

  if @is_done() or @value >= target { return @peek() }

  if @sequence.partitions.headers.get(@number + 1) is some(next) and next.first < target {
    @enter_partition(@sequence.partitions_starting_below(target) - 1)
  }

  if @partition.seek(@sequence.partitions.bits, @spot, target) is some(spot) {
    @jump_to(spot)
  } else {
    @enter_partition(@number + 1)
  }

  @peek()
}

// Moves to an index, and returns the value there without passing it. A cursor that's already at or
// beyond the index stays where it is. An index that's too large moves it past the end.
pub fn Cursor.skip_to_index(edit self, index: Int) -> Entry? {
  claim if index <= old @index { result == (old self).peek() and @index == old @index }

  if index <= @index { return @peek() }

  if index >= @sequence.size() {
    @advance_index(@sequence.size())
    return none
  }

  if index >= @partition.start + @partition.count {
    @enter_partition(@sequence.partition_of_index(index))
  }

  @jump_to(@partition.spot_of_rank(@sequence.partitions.bits, index - @partition.start))
  @peek()
}

// Moves to the first value of a partition, or past the end if there's no such partition.
fn Cursor.enter_partition(edit self, number: Size) {
  if number == @sequence.partitions.headers.size { return @advance_index(@sequence.size()) }

  @number = number
  @partition = @sequence.partitions.open(number)
  @spot = first_spot
  @ahead = MarksAhead {}
  @value = @partition.first
  @advance_index(@partition.start)
}

inline fn Cursor.jump_to(edit self, spot: Spot) {
  @ahead = MarksAhead {}
  @move_to(spot)
}

inline fn Cursor.move_to(edit self, spot: Spot) {
  @spot = spot
  @value = @partition.value_at(@sequence.partitions.bits, spot)
  @advance_index(@partition.start + spot.rank)
}

// Every move ends here, so a bug in a search would panic before it could take a cursor backward.
inline fn Cursor.advance_index(edit self, index: Size) {
  require index >= @index

  @index = index
}
