// A plain way to work out a budget's formulas. It has no parser, no stack and no Python.
import ./budgets { Definition, Expression }
import ./fraction { Fraction }

pub fn number(written: Str) -> Fraction { fraction.parse(written) else panic("that's a number") }

pub fn sum(a: Fraction, b: Fraction) -> Fraction {
  numerator = a.numerator.mul(b.denominator).add(b.numerator.mul(a.denominator))
  Fraction { numerator, denominator: a.denominator.mul(b.denominator) }
}

pub fn product(a: Fraction, b: Fraction) -> Fraction {
  Fraction {
    numerator: a.numerator.mul(b.numerator),
    denominator: a.denominator.mul(b.denominator),
  }
}

fn negated(a: Fraction) -> Fraction { Fraction { ..a, numerator: a.numerator.neg() } }
pub fn magnitude(a: Fraction) -> Fraction { Fraction { ..a, numerator: a.numerator.abs() } }
pub fn difference(a: Fraction, b: Fraction) -> Fraction { sum(a, negated(b)) }
pub fn compare(a: Fraction, b: Fraction) -> Int { difference(a, b).numerator.sign() }

data NoValue { reason: Text }

fn inverse(a: Fraction) -> Fraction {
  if a.numerator.is_zero() { fail NoValue { reason: "divides by zero" } }
  Fraction { numerator: a.denominator.mul_int(a.numerator.sign()), denominator: a.numerator.abs() }
}

fn power(base: Fraction, exponent: Fraction) -> Fraction {
  times = "{exponent}".to_int()
    else fail NoValue { reason: "raises a number to a power that isn't whole" }
  var total = Fraction.whole(1)
  for _ in 0..times.abs() { total = product(total, base) }
  if times < 0 { inverse(total) } else { total }
}

fn evaluate(expression: Expression, values: Map<Text, Fraction>) -> Fraction fails NoValue {
  match expression {
    :number(written) => number(written)
    :name(name) => values.get(name) else panic("only known names are drawn")
    :negated(inner) => negated(evaluate(inner, values))
    :infix(left, symbol, right) => {
      (a, b) = (evaluate(left, values), evaluate(right, values))
      match symbol {
        "+" => sum(a, b)
        "-" => difference(a, b)
        "*" => product(a, b)
        "/" => product(a, inverse(b))
        "^" => power(a, b)
        else => panic("no other operator is drawn")
      }
    }
    :extreme(function, parts) => {
      var rising = parts.map(part => evaluate(part, values))
      rising.sort_with((a, b) => compare(a, b) < 0)
      rising[if function == "min" { 0 } else { rising.size - 1 }]
    }
    :choice(left, symbol, right, if_so, if_not) => {
      // A symbol such as <= or <> lists the ways to compare that it accepts.
      way = ["<", "=", ">"][compare(evaluate(left, values), evaluate(right, values)) + 1]
      evaluate(if symbol.contains(way) { if_so } else { if_not }, values)
    }
  }
}

pub type Forecast = defined(Fraction) | undefined(why: Text)

pub fn forecast(formulas: [Definition], take values: Map<Text, Fraction>) -> Forecast {
  for formula in formulas {
    values[formula.name] = evaluate(formula.expression, values) catch e {
      return :undefined("{formula.name} {e.reason}")
    }
  }

  :defined(values.get("forecast") else panic("every budget has a forecast"))
}
