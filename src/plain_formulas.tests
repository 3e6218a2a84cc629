// A plain way to work out a budget's formulas. It has no parser, no stack and no Python, and
// it works a value out again each time that it's read.
import ./budgets { Budget, Expression, years }
import ./fraction { Fraction }

pub fn number(written: Str) -> Fraction { fraction.parse(written) else panic("that's a number") }

pub fn sum(a: Fraction, b: Fraction) -> Fraction {
  numerator = a.numerator.mul(b.denominator).add(b.numerator.mul(a.denominator))
  Fraction { numerator, denominator: a.denominator.mul(b.denominator) }
}

pub fn product(a: Fraction, b: Fraction) -> Fraction {
  Fraction {
    numerator: a.numerator.mul(b.numerator),
    denominator: a.denominator.mul(b.denominator),
  }
}

fn negated(a: Fraction) -> Fraction { Fraction { ..a, numerator: a.numerator.neg() } }
pub fn magnitude(a: Fraction) -> Fraction { Fraction { ..a, numerator: a.numerator.abs() } }
pub fn difference(a: Fraction, b: Fraction) -> Fraction { sum(a, negated(b)) }
pub fn compare(a: Fraction, b: Fraction) -> Int { difference(a, b).numerator.sign() }

data NoValue { reason: Text }

// The formula and the year in which an undefined value began.
data Trouble { formula: Text, at: Int, reason: Text }

// One year of a budget, in which just these causes have their new values.
pub data Mixed { budget: read Budget, new_causes: [Text], at: Int }

fn Mixed.value(self, name: Str) -> Fraction fails Trouble {
  if name == "year" { return Fraction.whole(years[@at]) }
  if @budget.inputs.first_where(input => input.name == name) is some(input) {
    return number(
      if @new_causes.has(input.cause) { input.new_values[@at] } else { input.old_values[@at] }
    )
  }

  formula =
    @budget.formulas.first_where(each => each.name == name) else panic("only known names are drawn")
  amount = evaluate(formula.expression, self) catch NoValue(e) {
    fail Trouble { formula: name, at: @at, reason: e.reason }
  }

  number("{amount}")  // Lowest terms keep it short.
}

fn inverse(a: Fraction) -> Fraction {
  if a.numerator.is_zero() { fail NoValue { reason: "divides by zero" } }
  Fraction { numerator: a.denominator.mul_int(a.numerator.sign()), denominator: a.numerator.abs() }
}

fn power(base: Fraction, exponent: Fraction) -> Fraction {
  times = "{exponent}".to_int()
    else fail NoValue { reason: "raises a number to a power that isn't whole" }
  var total = Fraction.whole(1)
  for _ in 0..times.abs() { total = product(total, base) }
  if times < 0 { inverse(total) } else { total }
}

fn evaluate(expression: Expression, mixed: Mixed) -> Fraction fails NoValue | Trouble {
  match expression {
    :number(written) => number(written)
    :name(name) => mixed.value(name)
    :previous(_, first) if mixed.at == 0 => evaluate(first, mixed)
    :previous(name, _) => Mixed { ..mixed, at: mixed.at - 1 }.value(name)
    :negated(inner) => negated(evaluate(inner, mixed))
    :infix(left, symbol, right) => {
      (a, b) = (evaluate(left, mixed), evaluate(right, mixed))
      match symbol {
        "+" => sum(a, b)
        "-" => difference(a, b)
        "*" => product(a, b)
        "/" => product(a, inverse(b))
        "^" => power(a, b)
        else => panic("no other operator is drawn")
      }
    }
    :extreme(function, parts) => {
      var rising = parts.map(part => evaluate(part, mixed))
      rising.sort_with((a, b) => compare(a, b) < 0)
      rising[if function == "min" { 0 } else { rising.size - 1 }]
    }
    :choice(left, symbol, right, if_so, if_not) => {
      // A symbol such as <= or <> lists the ways to compare that it accepts.
      way = ["<", "=", ">"][compare(evaluate(left, mixed), evaluate(right, mixed)) + 1]
      evaluate(if symbol.contains(way) { if_so } else { if_not }, mixed)
    }
  }
}

pub type Forecast = defined(Fraction) | undefined(why: Text)

pub fn Mixed.forecast(self) -> Forecast {
  var amount = Fraction.whole(0)
  for formula in @budget.formulas {
    value = @value(formula.name) catch e {
      return :undefined("{e.formula} {e.reason}{if e.at < @at { " in {years[e.at]}" } else { "" }}")
    }

    if formula.name == "forecast" { amount = value }
  }

  :defined(amount)
}

// The expression, and every one inside it.
fn parts_of(expression: Expression) -> List<Expression> {
  inner: List<Expression> = match expression {
    :number(_) | :name(_) => []
    :negated(part) | :previous(_, part) => [part]
    :infix(left, _, right) => [left, right]
    :extreme(_, parts) => parts
    :choice(left, _, right, if_so, if_not) => [left, right, if_so, if_not]
  }

  [expression] + inner.flat_map(part => parts_of(part))
}

fn is_or_mentions(budget: Budget, name: Str, assumption: Str) -> Bool {
  formula = budget.formulas.first_where(each => each.name == name) else return name == assumption
  parts_of(formula.expression)
    .any(part => part is :name(other) and is_or_mentions(budget, other, assumption))
}

pub fn is_carried(budget: Budget, assumption: Str) -> Bool {
  budget.formulas
    .flat_map(formula => parts_of(formula.expression))
    .any(part => part is :previous(name, _) and is_or_mentions(budget, name, assumption))
}

// Whether some chain of mentions, which passes no formula twice, leads from `name` to `assumption`.
pub fn leads_to(budget: Budget, name: Str, assumption: Str, passed: [Text] = []) -> Bool {
  formula = budget.formulas.first_where(each => each.name == name) else return name == assumption
  if passed.has(formula.name) { return false }
  parts_of(formula.expression).any(part => match part {
    :name(next) | :previous(next, _) => leads_to(budget, next, assumption, passed + [formula.name])
    else => false
  })
}
