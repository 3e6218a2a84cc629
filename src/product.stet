// A denominator that remembers what it was multiplied from, so that fractions over it can be put in
// lowest terms quickly.
import big { Nat }
import ./fraction { Positive }

pub type Product { pub readonly number: Positive, factors: List<Product> }
  claim @factors.is_empty()
    or (@factors is [left, right] and @number.value() == left.number.value() * right.number.value())

pub fn Product.of(number: Positive) -> Product { Product { number, factors: [] } }

pub fn Product.times(self, other: Product) -> Product {
  Product { number: @number.mul(other.number), factors: [self, other] }
}

// `Nat.gcd` takes time that grows with the square of the digits, and a total's denominator has as
// many as all its years' together. Dividing is much quicker, so this goes a factor at a time.
pub fn Product.gcd(self, other: Nat) -> Nat {
  if @factors.is_empty() { return other.gcd(@number.magnitude) }

  var rest = other.div_rem(@number.magnitude)?.remainder else panic("the number isn't zero")
  var common = Nat.from_u64(1)
  for factor in @factors {
    shared = factor.gcd(rest)
    rest = rest.div_rem(shared)?.quotient else panic("no factor is zero")
    common = common.mul(shared)
  }

  common
}
