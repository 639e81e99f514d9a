// Drops the last partitions, and gives back the room that isn't in use.

part of partitions

// Whether the first `size` values fill `number` partitions. Only a run can be cut short.
pub spec fn Partitions.can_truncate(self, number: Int, size: Int) -> Bool {
  if number == 0 { return size == 0 }

  @opened.get(number - 1) is some(last)
    and last.start < size <= last.start + last.count
    and (last.form is :run or size == last.start + last.count)
}

// Keeps just the first `size` values, which are in the first `number` partitions.
pub fn Partitions.truncate(edit self, number: Size, size: Size) {
  proved require @can_truncate(number, size)
  claim @size == size and @values == (old @values)[..size]

  spec before = self
  proof partitions_rise(self)
  if @headers.get(number) is some(header) { @bits.truncate(header.bits_at) }
  @headers.truncate(number)

  spec kept = first_partitions(@opened, number, size)
  prove every i, partition in kept { partition.is_in(@bits) } by {
    later_bits_leave_it_alone(@opened[i], before.bits, @bits)
    if partition.count < @opened[i].count { run_shortens(@opened[i], @bits, partition) }
  }

  @opened = proof_only(kept)
  @size = size
  @values = proof_only(@values[..size])
}

// Gives back the spare room, or all but a little among the bits.
pub fn Partitions.trim(edit self, keeps_spare_room: Bool) {
  claim @is_trimmed_from(old self, keeps_spare_room)

  spec before = @bits
  @headers.shrink_to_fit()
  @bits.trim(keeps_spare_room)
  prove every partition in @opened { partition.is_in(@bits) } by {
    later_bits_leave_it_alone(partition, before, @bits)
  }
}

// Whether only the spare room has changed, and that's within its limit.
pub spec fn Partitions.is_trimmed_from(self, before: Partitions, keeps_spare_room: Bool) -> Bool {
  @values == before.values
    and identical(@opened, before.opened)
    and @bits.bytes() == before.bits.bytes()
    and @bits.is_trimmed(keeps_spare_room)
}
