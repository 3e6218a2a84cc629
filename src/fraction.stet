// Exact numbers, as analysts write them. The arithmetic on them is Python's, in mixtures.py.
import big { Integer, Nat }
import system

pub type Positive = Integer where not it.negative and not it.is_zero()

// It needn't be in lowest terms, so compare two by `has_value_of`, and not by `==`.
pub data Fraction { numerator: Integer, denominator: Positive }

fn parse_digits(digits: Str) -> Integer? {
  (try Nat.parse_decimal(digits, system.no_limit)).to_integer()
}

// Reads 12, 0.25, .25 or 1/3.
fn parse_unsigned(text: Str) -> Fraction? {
  if text.cut('/') is (above, some(below)) {
    denominator = try Positive.of(try parse_digits(below))
    return Fraction { numerator: try parse_digits(above), denominator }
  }

  (whole, after_point) = text.cut('.')
  places = after_point else ""
  Fraction {
    numerator: try parse_digits(whole + places),
    denominator: Integer.from_int(10).pow(places.size),
  }
}

// Reads a whole number, a decimal or a ratio, which may have a sign before it and a % after it.
// A comma is refused, since 1,250 means different things in different countries.
pub fn parse(text: Str) -> Fraction? {
  unsigned = text.strip_prefix("-") else text.trim_prefix("+")
  size = try parse_unsigned(unsigned.trim_suffix("%"))
  Fraction {
    numerator: if text.starts_with("-") { size.numerator.neg() } else { size.numerator },
    denominator: size.denominator.mul_int(if text.ends_with("%") { 100 } else { 1 }),
  }
}

pub fn Fraction.whole(number: Int) -> Fraction {
  Fraction { numerator: Integer.from_int(number), denominator: Integer.from_int(1) }
}

pub spec fn are_equal(a: Fraction, b: Fraction) -> Bool {
  a.numerator.value() * b.denominator.value() == b.numerator.value() * a.denominator.value()
}

pub fn Fraction.has_value_of(self, other: Fraction) -> Bool {
  claim result == are_equal(self, other)

  @numerator.mul(other.denominator).compare(other.numerator.mul(@denominator)) == 0
}

// Prints in lowest terms, as -7/2 or 3. Only tests use this, as the plain way to reach them. The
// report finds the common factor by `Product.gcd`, which is quicker for a total.
pub Fraction is Shown {
  fn text(self) -> Text {
    @text_reduced_by(@numerator.magnitude.gcd(@denominator.magnitude))
  }
}

// Returns the fraction's text, with a common factor divided out.
pub fn Fraction.text_reduced_by(self, factor: Nat) -> Text {
  common = factor.to_integer()
  above = @numerator.div_rounded(common, :down) else panic("the denominator isn't zero")
  below = @denominator.div_rounded(common, :down) else panic("the denominator isn't zero")
  if below == Integer.from_int(1) { "{above}" } else { "{above}/{below}" }
}
