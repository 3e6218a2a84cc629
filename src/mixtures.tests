import ./formula { Comparison }
import ./fraction { Fraction }
import ./plain_report { orders_of }
import ./samples { carried, forecast, single }

fn averages(text: Str, revised: [Cause], unchanged: [Cause] = []) -> Averages {
  :ok(:averaged(found)) = Mixtures.average(forecast(text), 2030, Past {}, revised, unchanged)
    else panic("there are no averages")
  found
}

fn Averages.exact(self, units: Integer) -> Text {
  number = Fraction { numerator: units, denominator: @denominator }
  "{number}"
}

fn Averages.effects(self, cause: Str) -> Effects {
  @by_cause.get(cause) else panic("a cause was left out")
}

fn Averages.of(self, cause: Str) -> Text { @exact(@effects(cause).average) }

fn evaluated(text: Str) -> Text {
  found = averages(text, [], unchanged: [single("a", "3", "3")])
  found.exact(found.old_forecast)
}

test evaluated {
  "0.1 + 0.2"           => "3/10"
  "1 - a / 4 * 2"       => "-1/2"
  "-a ^ 2"              => "-9"
  "a ^ -2"              => "1/9"
  "1.1 ^ (year - 2028)" => "121/100"
  "10 ^ 30 + 1"         => "1000000000000000000000000000001"
  "min(a, 5, 4)"        => "3"
  "max(a, 5, 4)"        => "5"
}

// Compares 2, 3 and 4 with 3, and gives a digit for each: 1 if it compares so, or else 2.
fn compared(symbol: Str) -> Text {
  evaluated("if(2 {symbol} a, 100, 200) + if(3 {symbol} a, 10, 20) + if(4 {symbol} a, 1, 2)")
}

test compared {
  "<"  => "122"
  "<=" => "112"
  "="  => "212"
  "<>" => "121"
  ">=" => "211"
  ">"  => "221"
}

data Choice { comparison: Comparison, left: Neighbor }
type Neighbor = Int where 2 <= it <= 4

// No cause gives `d` a value, so Python fails if it so much as looks at a branch that has it.
test "a branch that isn't chosen is never worked out" (choices: [Choice; 3]) {
  var text = "a"
  for choice in choices {
    symbol = choice.comparison.symbol
    is_so = symbol.contains(["<", "=", ">"][choice.left - 2])
    branches = if is_so { "{text}, 1 + d" } else { "if(d = 0, d, d), {text}" }
    text = "1 + if({choice.left} {symbol} a, {branches}) * 2"
  }

  expect evaluated(text) == "31"
}

test "two causes share their interaction equally" {
  found = averages("a * b", [single("a", "10", "12"), single("b", "100", "150")])
  expect found.exact(found.old_forecast) == "1000" and found.exact(found.new_forecast) == "1800"
  expect found.of("a") == "250" and found.of("b") == "550"
}

test "an extreme names only the causes that it takes" {
  causes = ["a", "b", "c", "d"].map(name => single(name, "0", "1"))
  effects = averages("a * (b - d) + c", causes).effects("a")
  expect effects.lowest.after_causes == ["d"] and effects.highest.after_causes == ["b"]
}

test "of tied extremes, the one named has the fewest causes, even if their names come later" {
  causes = ["a", "b", "c", "d"].map(name => single(name, "0", "1"))
  expect averages("a * max(b * c, d)", causes).effects("a").highest.after_causes == ["d"]
  expect averages("-a * max(b * c, d)", causes).effects("a").lowest.after_causes == ["d"]
}

test "an extreme is exact, even if no other figure has its denominator" {
  // Each cause adds 0, 1/7 or 6/7, by its place in the order, which averages to 1/3.
  causes = ["a", "b", "c"].map(name => single(name, "0", "1"))
  text = "if(a + b + c = 3, 1, if(a + b + c = 2, 1 / 7, 0))"
  rising = averages(text, causes)
  falling = averages("-{text}", causes)
  expect rising.exact(rising.effects("a").highest.amount) == "6/7"
  expect falling.exact(falling.effects("a").lowest.amount) == "-6/7"
}

type Small = Int where -9 <= it <= 9

fn plain_forecast(values: [Int; 4]) -> Int {
  [a, b, c, d] = values
  a * b * c * d + max(a - b, c) * d + if a < c { b * b } else { 7 }
}

test "it agrees with applying four causes in each of their 24 orders" (
  old_values: [Small; 4],
  new_values: [Small; 4],
) {
  var effects = List.filled(4, List<Int>())
  for order in orders_of([0, 1, 2, 3]) {
    var values = [0; 4]
    for index in 0..4 { values[index] = old_values[index] }
    for index in order {
      before = plain_forecast(values)
      values[index] = new_values[index]
      effects[index].push(plain_forecast(values) - before)
    }
  }

  names = ["a", "b", "c", "d"]
  found = averages(
    "a * b * c * d + max(a - b, c) * d + if(a < c, b ^ 2, 7)",
    List.filled_by(4, i => single(names[i], "{old_values[i]}", "{new_values[i]}")),
  )

  for index, name in names {
    expected = fraction.parse("{effects[index].sum()}/24") else panic("that's a number")
    expect found.of(name) == "{expected}"
    expect found.exact(found.effects(name).lowest.amount).to_int() == effects[index].min()
    expect found.exact(found.effects(name).highest.amount).to_int() == effects[index].max()
  }
}

// Each of a, b, c and d goes from 0 to 1.
fn undefined_mixture(text: Str) -> Text {
  causes = ["a", "b", "c", "d"].map(name => single(name, "0", "1"))
  match Mixtures.average(forecast(text), 2030, Past {}, causes, []) {
    :ok(:undefined(found)) => "{found.flaw.name} with new [{found.new_causes.join(" ")}]"
    :ok(:averaged(_)) => "none"
    else => panic("no answer")
  }
}

test undefined_mixture {
  "1 / a"                   => "division_by_zero with new []"
  "1 / (a + b + c - 3)"     => "division_by_zero with new [a b c]"
  "1 / (1 + a - b)"         => "division_by_zero with new [b]"
  "1 / (a + b + c - 2)"     => "division_by_zero with new [a b]"
  "1 / (a + b + 2 * c - 2)" => "division_by_zero with new [c]"
  "1 / (b * c + a * d - 1)" => "division_by_zero with new [a d]"
  "(1 - c) ^ -1"            => "division_by_zero with new [c]"
  "4 ^ (b / 2)"             => "fractional_power with new [b]"
  "0 * (1 / a)"             => "division_by_zero with new []"
  "min(1 / a, 5)"           => "division_by_zero with new []"
  "if(1 / a > 0, 1, 1)"     => "division_by_zero with new []"
  "if(a = 0, 1 / a, 1)"     => "division_by_zero with new []"
  "if(a = 0, 1, 1 / a)"     => "none"
  "a ^ b"                   => "none"
}

test "whichever one mixture is undefined, it's found" {
  names = ["a", "b", "c", "d"]
  new_causes = names.filter(_ => each(false, true))
  distance =
    names.map(name => if new_causes.has(name) { "1 - {name}" } else { "{name}" }).join(" + ")
  expect undefined_mixture("1 / ({distance})")
    == "division_by_zero with new [{new_causes.join(" ")}]"
}

test "the first undefined formula is named, even if the forecast doesn't use it" {
  formulas = [Formula { ..forecast("1 / (1 - a)")[0], name: "unused" }] + forecast("a")
  found = Undefined { new_causes: ["a"], formula: "unused", year: 2030, flaw: :division_by_zero }
  expect Mixtures.average(formulas, 2030, Past {}, [single("a", "0", "1")], [])
    == :ok(:undefined(found))
}

// The forecast for 2030 with the new values, in which `a` has been 5, 0 and then 2.
fn looked_back(text: Str) -> Text {
  past = Past { years: [2028, 2029], formulas: forecast(text) }
  a = carried("a", ["1", "1", "2"], ["5", "0", "2"])
  match Mixtures.average(forecast(text), 2030, past, [a], []) {
    :ok(:averaged(found)) => found.exact(found.new_forecast)
    :ok(:undefined(found)) => "{found.flaw.name} in {found.year}"
    else => panic("no answer")
  }
}

test looked_back {
  "previous(a, 7)"                                    => "0"
  "previous(forecast, 100) + a"                       => "107"
  "previous(forecast, 10 * a) + year"                 => "6137"
  "previous(forecast, 1 / (year - 2030))"             => "-1/2"
  "previous(forecast, 0) + 1 / a"                     => "division_by_zero in 2029"
  "previous(forecast, 1 / 0)"                         => "division_by_zero in 2028"
  "1 / previous(a, 1)"                                => "division_by_zero in 2030"
  "if(a = 2, 3, previous(forecast, 1 / 0))"           => "3"
  "previous(forecast, 1 / 0) + 2 ^ 0.5"               => "division_by_zero in 2028"
  "2 ^ 0.5 + previous(forecast, 1 / 0)"               => "fractional_power in 2030"
  "2 ^ (year / 2 - 1014) + previous(forecast, 1 / 0)" => "fractional_power in 2029"
}
