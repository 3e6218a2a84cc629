// How the report writes its figures.
import big { Integer }
import ./fraction { Positive }

pub data Notation { decimals: u8 }

// The number of printed steps in 1.
pub fn Notation.scale(self) -> Positive { Integer.from_int(10).pow(@decimals) }

// Writes a count of steps, as in -1,250.50.
pub fn Notation.plain(self, steps: Integer) -> Text {
  digits = steps.magnitude.decimal().pad_start(Int(@decimals) + 1, '0')
  point = digits.size - @decimals
  var text = if steps.negative { "-" } else { "" }
  for at, digit in digits.char_list() {
    if at == point {
      text.push('.')
    } else if 0 < at < point and (point - at) % 3 == 0 {
      text.push(',')
    }

    text.push_char(digit)
  }

  text
}

pub fn Notation.signed(self, steps: Integer) -> Text {
  if steps.sign() > 0 { "+{@plain(steps)}" } else { @plain(steps) }
}
