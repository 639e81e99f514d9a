// Turns a sequence's partitions into the contents of a frame, and back. FORMAT.md describes them.

part proofs/contents

import cursor
import leb128
import ./bit_string { BitString }
import ./forms { Count, Form }
import ./partitions { Partitions, read_values }

// What's saved of a partition, beside its bits.
data Description { form: Form, count: Size, first: Int }

pub spec fn encoding_of(stored: Partitions) -> List<u8> {
  descriptions_bytes(descriptions_of(stored)) + stored.bits.bytes()
}

spec fn descriptions_of(stored: Partitions) -> List<Description> {
  stored.opened.map(partition => Description {
    form: partition.form,
    count: partition.count,
    first: partition.first,
  })
}

spec fn descriptions_bytes(descriptions: [Description]) -> List<u8> {
  leb128.encoding(descriptions.size) + descriptions.flat_map(description_bytes)
}

spec fn description_bytes(description: Description) -> List<u8> {
  Description { form, count, first } = description
  [code_of(form)] + leb128.encoding(count) + leb128.encoding(Int(leb128.zigzag(first)))
}

pub fn encode(stored: Partitions) -> List<u8> {
  claim result == encoding_of(stored)

  var bytes = List<u8>()
  leb128.put(edit bytes, u64(stored.headers.size))
  for number in 0..stored.headers.size {
    invariant bytes
      == leb128.encoding(stored.headers.size)
        + descriptions_of(stored)[..number].flat_map(description_bytes)

    partition = stored.open(number)
    bytes.push(code_of(partition.form))
    leb128.put(edit bytes, u64(partition.count))
    leb128.put_zigzag(edit bytes, partition.first)
  }

  stored.bits.put_bytes(edit bytes)
  bytes
}

// Returns none unless these are the very bytes that `encode` gives for some partitions. It builds
// them again from their values, so nothing that a read relies on is taken on trust.
pub fn decode(bytes: [u8]) -> Partitions? {
  var input = cursor.new(bytes)
  descriptions = try read_descriptions(edit input)
  stored = try rebuild(descriptions, BitString.from_bytes(input.rest))

  // This refuses a form that isn't the smallest, runs that touch, and any kind of padding.
  if encode(stored) == bytes { stored } else { none }
}

// The count may be forged, so no room is reserved for it.
fn read_descriptions(edit input: cursor.Cursor) -> List<Description>? {
  var descriptions = List<Description>()
  {
    for _ in 0..input.varint_size() {
      form = try form_of(input.u8())
      count = input.varint_size()
      descriptions.push(Description { form, count, first: input.zigzag_varint() })
    }
  } catch _ {
    return none
  }

  descriptions
}

// Outside a run, each value has a bit of its own, so the work is in proportion to the bytes.
fn rebuild(descriptions: [Description], bits: BitString) -> Partitions? {
  var stored = Partitions.new(), at: Size = 0, last = Int.min_value()
  for description in descriptions {
    invariant stored.values.is_empty() or stored.values[stored.size - 1] == last

    Description { form, count, first } = description
    if count == 0 or not stored.has_room_for(count) or first < last { return none }

    if form is :run {
      last = try first.checked_add(count - 1)
      stored.add_run(first, count)
    } else {
      values = try read_values(bits, edit at, form, first, try Count.of(count))
      if values[0] != first or not values.is_sorted() { return none }
      last = values[count - 1]
      stored.add(values)
    }
  }

  stored
}

table code_of(form: Form) -> u8 {
  :run                   => 0
  :bitmap                => 1
  :elias_fano(low_width) => 2 + low_width
}

table form_of(code: u8) -> Form? {
  0      => :run
  1      => :bitmap
  2..=65 => :elias_fano(code - 2)
  else   => none
}
