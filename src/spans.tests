// Each set is compared with the bits of a byte, one for each minute.

fn from_bits(bits: u8) -> Spans {
  var spans = Spans.empty()
  for minute in 0..8 {
    if ((bits >> minute) & 1) == 1 { spans.push(Span { start: minute, end: minute + 1 }) }
  }

  spans
}

test "spans that touch become one" {
  expect from_bits(0b1101_1100).all == [Span { start: 2, end: 5 }, Span { start: 6, end: 8 }]
}

test "sets combine as bits do" (a: u8, b: u8) {
  expect from_bits(a).union(from_bits(b)) == from_bits(a | b)
  expect from_bits(a).intersection(from_bits(b)) == from_bits(a & b)
  expect from_bits(a).without(from_bits(b)) == from_bits(a & ~b)
  expect from_bits(a).differences(from_bits(b)) == from_bits(a ^ b)
}

test "a window keeps just its own minutes" (bits: u8) {
  window = Span { start: 2, end: 6 }
  expect from_bits(bits).within(window) == from_bits(bits & 0b0011_1100)
}

test "minutes are counted across three sets" (a: u8, b: u8, c: u8) {
  sets = [from_bits(a), from_bits(b), from_bits(c)]
  expect in_more_than(0, sets) == from_bits(a | b | c)
  expect in_more_than(1, sets) == from_bits((a & b) | (a & c) | (b & c))
  expect in_more_than(2, sets) == from_bits(a & b & c)
  expect in_more_than(3, sets).is_empty()
}
