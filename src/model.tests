test "a model has comments, and lines that go on" {
  text = """
    # Housing
    cause Prices & wages: rent,
      fee  # for each household
    cause Caseload: households

    causeway = rent
      + fee
    forecast = households * causeway
    """

  model = parse(each(text, "\u{feff}" + text.replace("\n", "\r\n")))
  expect model.groups == [
    Group { cause: "Prices & wages", assumptions: ["rent", "fee"] },
    Group { cause: "Caseload", assumptions: ["households"] },
  ]
  expect model.formulas == [
    Formula { name: "causeway", steps: [:load("rent"), :load("fee"), :apply(:add)] },
    Formula {
      name: "forecast",
      steps: [:load("households"), :load("causeway"), :apply(:multiply)],
    },
  ]
}

fn mistake(text: Str) -> Text {
  _ = parse(text) catch e { return "{e.line}:{e.column}: {e.message}" }
  "none"
}

test mistake {
  ""                       => "1:1: there's no formula named forecast"
  "cause A: forecast"      => "1:18: there's no formula named forecast"
  "cause A: a\ncause B: a" => "2:10: the name a is already taken"
  "cause A: a\na = 1"      => "2:1: the name a is already taken"
  "x = 1\nx = 2"           => "2:1: the name x is already taken"
  "cause A: year"          => "1:10: the name year is already taken"
  "cause A:\ncause B: b"   => "2:1: the name cause is already taken"
  "cause A: a\ncause a: b" => "2:6: there's already a cause named a"
  "cause A\u{1b}: a"       => "1:6: a cause's name can't have a control character"
  "cause A a\n"            => "1:10: expected a cause's name and a colon, as in `cause Prices: rent, fee`"
  "cause A: a b"           => "1:12: expected a comma or the end of the line"
  "forecast = 1,000"       => "1:13: expected an operator or the end of the line"
  "x = 1\nforecast = 2 x"  => "2:14: expected an operator or the end of the line"
  "forecast = forecast"    => "1:12: forecast isn't an assumption or a formula above this one"
  "forecast = x\nx = 1"    => "1:12: x isn't an assumption or a formula above this one"
}

test "previous can name any assumption or formula, wherever it's defined" {
  name = each("a", "above", "forecast", "below", "b", "previous")
  expect mistake("""
    cause A: a, previous
    above = previous
    forecast = previous (  # of
      {name}  # or else
      , previous)
    below = 1
    cause B: b
    """)
    == "none"
}

test "anything else in the place of that name is refused, and named" {
  name = each("year", "cause", "balance", "A", "3", "2.5%", "-a", "(a)", "a + 1", "min(a, 1)", "é")
  expect mistake("cause A: a\nforecast = previous( {name} , 0)")
    == "2:22: previous needs the name of an assumption or a formula, not {name}"
  expect mistake("cause A: a\nforecast = previous(a  # one, or )\n  * 2, 0)").ends_with("not a * 2")
}

test "previous takes two arguments, and the second can use only what's above" {
  expect mistake("forecast = previous(, 0)") == "1:21: expected a name"
  expect mistake("forecast = previous(forecast)") == "1:29: expected `,`"
  expect mistake("forecast = previous(forecast, 0, 1)") == "1:32: expected `)`"
  expect mistake("forecast = previous(forecast, forecast)")
    == "1:31: forecast isn't an assumption or a formula above this one"
}

fn carried(formulas: Str) -> Text {
  parse("cause A: a, b, c\n{formulas}").carried.keys().sorted().join(" ")
}

test carried {
  "forecast = a * b"                                         => ""
  "forecast = previous(a, b) * c"                            => "a"
  "forecast = previous(a, previous(b, c))"                   => "a b"
  "forecast = previous(forecast, a) * b"                     => "a b forecast"
  "x = a\ny = x\nz = y\nw = b\nforecast = previous(z, w)"    => "a x y z"
  "forecast = previous(x, 0) + c\nx = if(1 < 2, a, b)"       => "a b x"
  "x = previous(y, 0)\ny = previous(x, 0) + a\nforecast = b" => "a x y"
}

fn unused(formulas: Str) -> Text {
  parse("cause A: c, b, a\n{formulas}").unused_assumptions().join(" ")
}

test unused {
  "forecast = year"                  => "a b c"
  "forecast = 0 * a + b - b"         => "c"
  "forecast = if(a < a, b, c)"       => ""
  "forecast = previous(a, b)"        => "c"
  "x = previous(a, b)\nforecast = c" => "a b"
  "forecast = a\nx = forecast * b"   => "b c"
  "x = a\nforecast = previous(y, 0)\ny = previous(z, 0)\nz = x + y" => "b c"
  "x = previous(y, a)\ny = x + b\nforecast = previous(forecast, c)" => "a b"
}

test "a damaged model is read or refused, and never panics" (position: u16, inserted: Char?) {
  text = each("if(a <= 2.5%, -a ^ 2, min(a, b) / (b - 1))", "previous(a, previous(forecast, b))")
  var chars = "cause É: a, b # c\nforecast = {text}".char_list()
  at = Int(position) % chars.size
  if inserted is some(char) { chars[at] = char } else { chars.truncate(at) }
  expect not mistake(chars.map(char => "{char}").join("")).is_empty()
}

test "a comment can't hide what an editor shows as the next line" {
  expect mistake("cause A: a, b\nforecast = a  # rent\r  + b\n")
    == "2:21: a line has to end with LF or CR LF"
}

test "a stray line end is let be if nothing follows it on its line" {
  expect mistake("forecast = 1  # one" + each("\r", "\r\r\n", "\n\u{c}\n", "\u{2028} \n")) == "none"
}

test "a cause's name can't pass for a flag or for the rounding line" {
  expect mistake("cause * B: b") == "1:6: a cause's name can't start with *, which marks a flag"
  expect mistake("cause (Rounding): b")
    == "1:6: the name (rounding) is taken by a line of the report"
}
