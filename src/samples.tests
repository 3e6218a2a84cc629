// Short ways for tests to write a cause and a formula.
import scan
import ./cause { Assumption, Cause, EarlierYear, Value }
import ./formula { Formula, Scope }
import ./fraction

fn value(written: Str) -> Value {
  Value { number: fraction.parse(written) else panic("a test's number is misspelled"), written }
}

// A cause with one assumption, which has the same name.
pub fn single(name: Str, old_value: Str, new_value: Str) -> Cause {
  assumption = Assumption { name, old_value: value(old_value), new_value: value(new_value) }
  Cause { name, assumptions: [assumption] }
}

// The same for a carried assumption. The values are for each year up to 2030.
pub fn carried(name: Str, old_values: [Str], new_values: [Str]) -> Cause {
  last = old_values.size - 1
  var cause = single(name, old_values[last], new_values[last])
  cause.assumptions[0].earlier = List.filled_by(last, at => EarlierYear {
    year: 2030 - last + at,
    old_number: value(old_values[at]).number,
    new_number: value(new_values[at]).number,
  })

  cause
}

// The only formula of a model whose assumptions are among a, b, c and d.
pub fn forecast(text: Str) -> List<Formula> {
  var input = scan.new(text), scope = Scope { known: Set.of(["a", "b", "c", "d", "year"]) }
  steps = formula.read_expression(edit input, edit scope)
  input.expect_end()
  [Formula { name: "forecast", steps }]
}
