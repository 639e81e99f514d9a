// Turns a sequence's partitions into the contents of a frame, and back. FORMAT.md describes them.

part proofs/contents

import cursor
import leb128
import ./bit_string { BitString }
import ./forms { Count, Form }
import ./partitions { Partitions, read_values }

// What's saved of a partition, beside its bits.
data Description { form: Form, count: Size, first: Int }

data UnknownForm {}

pub spec fn encoding_of(stored: Partitions) -> List<u8> {
  descriptions_bytes(descriptions_of(stored)) + stored.bits.bytes()
}

spec fn descriptions_of(stored: Partitions) -> List<Description> {
  stored.opened.map(partition => Description {
    form: partition.form,
    count: partition.count,
    first: partition.first,
  })
}

spec fn descriptions_bytes(descriptions: [Description]) -> List<u8> {
  leb128.encoding(descriptions.size) + descriptions.flat_map(description_bytes)
}

spec fn description_bytes(description: Description) -> List<u8> {
  Description { form, count, first } = description
  [code_of(form)] + leb128.encoding(count) + leb128.encoding(Int(leb128.zigzag(first)))
}

pub fn encoded_size(stored: Partitions) -> Int {
  claim result == encoding_of(stored).size

  var size = varint_size(u64(stored.headers.size))
  for number in 0..stored.headers.size {
    invariant size
      == leb128.encoding(stored.headers.size).size
        + descriptions_of(stored)[..number].flat_map(description_bytes).size

    partition = stored.open(number)
    size += 1 + varint_size(u64(partition.count)) + varint_size(leb128.zigzag(partition.first))
  }

  size + (stored.bits.size + 7) / 8
}

fn varint_size(number: u64) -> Int {
  claim 1 <= result <= 10 and result == leb128.encoding(Int(number)).size

  max(number.bit_width() + 6, 7) / 7
}

// Appends the contents.
pub fn encode(stored: Partitions, edit bytes: List<u8>) {
  claim bytes == old bytes + encoding_of(stored)

  leb128.put(edit bytes, u64(stored.headers.size))
  for number in 0..stored.headers.size {
    invariant bytes
      == old bytes
        + leb128.encoding(stored.headers.size)
        + descriptions_of(stored)[..number].flat_map(description_bytes)

    partition = stored.open(number)
    bytes.push(code_of(partition.form))
    leb128.put(edit bytes, u64(partition.count))
    leb128.put_zigzag(edit bytes, partition.first)
  }

  stored.bits.put_bytes(edit bytes)
}

// Returns none unless these are the very bytes that `encode` gives for some partitions. It builds
// them again from their values, so nothing that a read relies on is taken on trust.
pub fn decode(bytes: [u8]) -> Partitions? {
  claim if result is some(stored) { encoding_of(stored) == bytes }
  claim every original: Partitions {
    if bytes == encoding_of(original) { result is some(stored) and stored.is_like(original) }
  }

  var input = cursor.new(bytes)
  descriptions = read_descriptions(edit input) catch _ { return none }
  bits = BitString.from_bytes(input.rest)
  prove every original: Partitions {
    if bytes == encoding_of(original) { are_parts_of(descriptions, bits, original) }
  } by {
    bit_string.same_bytes_have_same_bits(original.bits, bits)
  }

  stored = try rebuild(descriptions, bits)
  prove every original: Partitions {
    if bytes == encoding_of(original) { stored.is_like(original) and encoding_of(stored) == bytes }
  } by {
    partitions.values_decide_everything(stored, original)
    prove descriptions_of(stored) == descriptions_of(original)
  }

  // This refuses a form that isn't the smallest, runs that touch, and any kind of padding.
  var encoded = List<u8>()
  encoded.reserve_exact(bytes.size)
  encode(stored, edit encoded)
  if encoded == bytes { stored } else { none }
}

// The count may be forged, so no room is reserved for it.
fn read_descriptions(edit input: cursor.Cursor) -> List<Description> {
  claim every written: List<Description> {
    if (old input.rest).starts_with(descriptions_bytes(written)) {
      succeeds and result == written and old input.rest == descriptions_bytes(written) + input.rest
    }
  }

  count = input.varint_size()
  var descriptions = List<Description>()
  for done in 0..count {
    invariant every written: List<Description> {
      if (old input.rest).starts_with(descriptions_bytes(written)) {
        count == written.size
          and descriptions == written[..done]
          and old input.rest
            == leb128.encoding(count) + written[..done].flat_map(description_bytes) + input.rest
      }
    }

    descriptions.push(read_description(edit input))
  }

  descriptions
}

fn read_description(edit input: cursor.Cursor) -> Description {
  claim every written: Description {
    if (old input.rest).starts_with(description_bytes(written)) {
      succeeds and result == written and old input.rest == description_bytes(written) + input.rest
    }
  }

  form = form_of(input.u8()) else fail UnknownForm {}
  count = input.varint_size()
  Description { form, count, first: input.zigzag_varint() }
}

// Outside a run, each value has a bit of its own, so the work is in proportion to the bytes.
fn rebuild(descriptions: [Description], bits: BitString) -> Partitions? {
  claim every original: Partitions {
    if are_parts_of(descriptions, bits, original) {
      result is some(stored)
        and stored.starts_like(original, original.opened.size)
        and stored.values == original.values
    }
  }

  var stored = Partitions.new(), at: Size = 0, last = Int.min_value()
  for done, description in descriptions {
    invariant last == (stored.values.last() else Int.min_value())
    invariant every original: Partitions {
      if are_parts_of(descriptions, bits, original) { stored.is_copy_up_to(original, done, at) }
    }

    prove every original: Partitions {
      if are_parts_of(descriptions, bits, original) { stored.fits_next(original, bits, done, at) }
    } by {
      partitions.next_partition_fits(stored, original, bits, done, at)
    }

    Description { form, count, first } = description
    if count == 0 or not stored.has_room_for(count) or first < last { return none }

    if form is :run {
      last = try first.checked_add(count - 1)
      stored.add_run(first, count)
    } else {
      values = try read_values(bits, edit at, form, first, try Count.of(count))
      if values[0] != first or not values.is_sorted() { return none }
      last = values[count - 1]
      stored.add(values)
    }
  }

  stored
}

table code_of(form: Form) -> u8 {
  :run                   => 0
  :bitmap                => 1
  :elias_fano(low_width) => 2 + low_width
}

table form_of(code: u8) -> Form? {
  0      => :run
  1      => :bitmap
  2..=65 => :elias_fano(code - 2)
  else   => none
}
