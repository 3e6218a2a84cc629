fn written(steps: Int, decimals: u8) -> Text {
  Notation.decimals(decimals).signed(Integer.from_int(steps))
}

test written {
  0, 0            => "0"
  0, 2            => "0.00"
  -5, 2           => "-0.05"
  99999, 2        => "+999.99"
  -100000, 0      => "-100,000"
  123456789012, 5 => "+1,234,567.89012"
}

test "a written figure reads back, once its commas are gone" (steps: Integer, notation: Notation) {
  exact = Fraction { numerator: steps, denominator: notation.scale() }
  expect fraction.parse(notation.signed(steps).replace(",", "")) is some(read)
    and read.has_value_of(exact)
}

test "a fraction over a product is written as it is over one number" (steps: i16, a: u8, b: u8) {
  left = Product.of(Integer.from_int(Int(a) + 1))
  right = Product.of(Integer.from_int(Int(b) + 1))
  denominator = left.times(right).times(left)
  exact = Fraction { numerator: Integer.from_int(steps), denominator: denominator.number }
  expect Notation.fractions(denominator).plain(exact.numerator) == exact.text()
}
