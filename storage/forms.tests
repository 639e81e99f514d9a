fn distinct(count: Count, span: u64) -> Encoding {
  smallest_encoding(Shape { count, span, has_repeats: false })
}

test "each form is chosen where it's the smallest" {
  expect distinct(1, 0) == Encoding { form: :run, bits: 0 }
  expect distinct(100, 99) == Encoding { form: :run, bits: 0 }
  expect distinct(100, 100) == Encoding { form: :bitmap, bits: 101 }
  expect distinct(100, 398) == Encoding { form: :bitmap, bits: 399 }
  expect distinct(100, 399) == Encoding { form: :elias_fano(1), bits: 399 }
  expect distinct(100, 102_400) == Encoding { form: :elias_fano(9), bits: 1200 }
  expect distinct(2, u64.max_value()) == Encoding { form: :elias_fano(62), bits: 129 }
}

test "a repeat rules out a run and a bitmap" {
  // The values 0, 0 and 2 have the count and the span of a run.
  expect smallest_encoding(Shape { count: 3, span: 2, has_repeats: true })
    == Encoding { form: :elias_fano(0), bits: 5 }
}

test "no other number of low bits is smaller" (count: Count, span: u64) {
  sizes = List.filled_by(64, width => i128(count * (width + 1)) + i128(span >> width))
  expect sizes.min() == i128(smallest_encoding(Shape { count, span, has_repeats: true }).bits)
}
