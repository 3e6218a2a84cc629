import big { Integer }

// Factors this small often share primes with each other, and with the other number.
type Factor = Int where 1 <= it <= 36

fn product_of(factors: [Factor]) -> Product {
  if factors is [only] { return Product.of(Integer.from_int(only)) }
  half = factors.size / 2
  product_of(factors[..half]).times(product_of(factors[half..]))
}

fn gcd_with(factors: [Factor], other: u64) -> Text {
  "{product_of(factors).gcd(Nat.from_u64(other))}"
}

test gcd_with {
  [6, 6], 6        => "6"
  [6, 6], 72       => "36"
  [4, 6, 10], 0    => "240"
  [4, 6, 10], 7    => "1"
  [4, 6, 10], 1000 => "40"
}

test "going a factor at a time agrees with the plain gcd" (
  first: Factor,
  rest: List<Factor>,
  others: List<Factor>,
  multiple: u8,
) {
  product = product_of([first] + rest)
  other = product_of([first] + others).number.mul_int(multiple).magnitude
  expect product.gcd(other) == product.number.magnitude.gcd(other)
}
