fn written(steps: Int, decimals: u8) -> Text {
  Notation.decimals(decimals).signed(Integer.from_int(steps))
}

test written {
  0, 0            => "0"
  0, 2            => "0.00"
  -5, 2           => "-0.05"
  99999, 2        => "+999.99"
  -100000, 0      => "-100,000"
  123456789012, 5 => "+1,234,567.89012"
}

test "a written figure reads back, once its commas are gone" (steps: Integer, notation: Notation) {
  exact = Fraction { numerator: steps, denominator: notation.scale() }
  expect fraction.parse(notation.signed(steps).replace(",", "")) is some(read)
    and read.has_value_of(exact)
}
