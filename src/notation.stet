// How the report writes its figures.
import big { Integer }
import ./fraction { Fraction, Positive }
import ./product { Product }

pub type Notation = decimals(u8) | fractions(denominator: Product)

// The number of printed steps in 1.
pub fn Notation.scale(self) -> Positive {
  match self {
    :decimals(places) => Integer.from_int(10).pow(places)
    :fractions(denominator) => denominator.number
  }
}

// Writes a count of steps, as in -1,250.50 or -2501/2.
pub fn Notation.plain(self, steps: Integer) -> Text {
  match self {
    :decimals(places) => as_decimal(steps, places)
    :fractions(denominator) => {
      fraction = Fraction { numerator: steps, denominator: denominator.number }
      fraction.text_reduced_by(denominator.gcd(steps.magnitude))
    }
  }
}

pub fn Notation.signed(self, steps: Integer) -> Text {
  if steps.sign() > 0 { "+{@plain(steps)}" } else { @plain(steps) }
}

fn as_decimal(steps: Integer, places: Size) -> Text {
  digits = steps.magnitude.decimal().pad_start(places + 1, '0')
  point = digits.size - places
  var text = if steps.negative { "-" } else { "" }
  for at, digit in digits.char_list() {
    if at == point {
      text.push('.')
    } else if 0 < at < point and (point - at) % 3 == 0 {
      text.push(',')
    }

    text.push_char(digit)
  }

  text
}
