test "a model has comments, and lines that go on" {
  text = """
    # Housing
    cause Prices & wages: rent,
      fee  # for each household
    cause Caseload: households

    causeway = rent
      + fee
    forecast = households * causeway
    """

  model = parse(each(text, "\u{feff}" + text.replace("\n", "\r\n")))
  expect model.groups == [
    Group { cause: "Prices & wages", assumptions: ["rent", "fee"] },
    Group { cause: "Caseload", assumptions: ["households"] },
  ]
  expect model.formulas == [
    Formula { name: "causeway", steps: [:load("rent"), :load("fee"), :apply(:add)] },
    Formula {
      name: "forecast",
      steps: [:load("households"), :load("causeway"), :apply(:multiply)],
    },
  ]
}

fn mistake(text: Str) -> Text {
  _ = parse(text) catch e { return "{e.line}:{e.column}: {e.message}" }
  "none"
}

test mistake {
  ""                       => "1:1: there's no formula named forecast"
  "cause A: forecast"      => "1:18: there's no formula named forecast"
  "cause A: a\ncause B: a" => "2:10: the name a is already taken"
  "cause A: a\na = 1"      => "2:1: the name a is already taken"
  "x = 1\nx = 2"           => "2:1: the name x is already taken"
  "cause A: year"          => "1:10: the name year is already taken"
  "cause A:\ncause B: b"   => "2:1: the name cause is already taken"
  "cause A: a\ncause a: b" => "2:6: there's already a cause named a"
  "cause A\u{1b}: a"       => "1:6: a cause's name can't have a control character"
  "cause A a\n"            => "1:10: expected a cause's name and a colon, as in `cause Prices: rent, fee`"
  "cause A: a b"           => "1:12: expected a comma or the end of the line"
  "forecast = 1,000"       => "1:13: this looks like a thousands separator: remove the comma or put a space after it"
  "forecast = 0,5"         => "1:13: expected an operator or the end of the line"
  "x = 1\nforecast = 2 x"  => "2:14: expected an operator or the end of the line"
  "forecast = forecast"    => "1:12: forecast isn't an assumption or a formula above this one"
  "forecast = x\nx = 1"    => "1:12: x isn't an assumption or a formula above this one"
}

test "previous can name any assumption or formula, wherever it's defined" {
  name = each("a", "above", "forecast", "below", "b", "previous")
  expect mistake("""
    cause A: a, previous
    above = previous
    forecast = previous (  # of
      {name}  # or else
      , previous)
    below = 1
    cause B: b
    """)
    == "none"
}

test "anything else in the place of that name is refused, and named" {
  name = each("year", "cause", "balance", "A", "3", "2.5%", "-a", "(a)", "a + 1", "min(a, 1)", "é")
  expect mistake("cause A: a\nforecast = previous( {name} , 0)")
    == "2:22: previous needs the name of an assumption or a formula, not {name}"
  expect mistake("cause A: a\nforecast = previous(a  # one, or )\n  * 2, 0)").ends_with("not a * 2")
}

test "previous takes two arguments, and the second can use only what's above" {
  expect mistake("forecast = previous(, 0)") == "1:21: expected a name"
  expect mistake("forecast = previous(forecast)") == "1:29: expected `,`"
  expect mistake("forecast = previous(forecast, 0, 1)") == "1:32: expected `)`"
  expect mistake("forecast = previous(forecast, forecast)")
    == "1:31: forecast isn't an assumption or a formula above this one"
}

fn carried(formulas: Str) -> Text {
  parse("cause A: a, b, c\n{formulas}").carried.keys().sorted().join(" ")
}

test carried {
  "forecast = a * b"                                         => ""
  "forecast = previous(a, b) * c"                            => "a"
  "forecast = previous(a, previous(b, c))"                   => "a b"
  "forecast = previous(forecast, a) * b"                     => "a b forecast"
  "x = a\ny = x\nz = y\nw = b\nforecast = previous(z, w)"    => "a x y z"
  "forecast = previous(x, 0) + c\nx = if(1 < 2, a, b)"       => "a b x"
  "x = previous(y, 0)\ny = previous(x, 0) + a\nforecast = b" => "a x y"
}

fn unused(formulas: Str) -> Text {
  parse("cause A: c, b, a\n{formulas}").unused_assumptions().join(" ")
}

test unused {
  "forecast = year"                  => "a b c"
  "forecast = 0 * a + b - b"         => "c"
  "forecast = if(a < a, b, c)"       => ""
  "forecast = previous(a, b)"        => "c"
  "x = previous(a, b)\nforecast = c" => "a b"
  "forecast = a\nx = forecast * b"   => "b c"
  "x = a\nforecast = previous(y, 0)\ny = previous(z, 0)\nz = x + y" => "b c"
  "x = previous(y, a)\ny = x + b\nforecast = previous(forecast, c)" => "a b"
}

test "a damaged model is read or refused, and never panics" (position: u16, inserted: Char?) {
  text = each("if(a <= 2.5%, -a ^ 2, min(a, b) / (b - 1))", "previous(a, previous(forecast, b))")
  var chars = "cause É: a, b # c\nforecast = {text}".char_list()
  at = Int(position) % chars.size
  if inserted is some(char) { chars[at] = char } else { chars.truncate(at) }
  expect not mistake(chars.map(char => "{char}").join("")).is_empty()
}

test "a comment can't hide what an editor shows as the next line" {
  expect mistake("cause A: a, b\nforecast = a  # rent\r  + b\n")
    == "2:21: a line has to end with LF or CR LF"
}

test "a stray line end is reported before a line of dashes, even one above it" {
  expect mistake("---\nforecast = 1  # é\r  + 2") == "2:18: a line has to end with LF or CR LF"
}

test "a stray line end is let be if nothing follows it on its line" {
  expect mistake("forecast = 1  # one" + each("\r", "\r\r\n", "\n\u{c}\n", "\u{2028} \n")) == "none"
}

test "a cause's name can't pass for a flag or for the rounding line" {
  expect mistake("cause * B: b") == "1:6: a cause's name can't start with *, which marks a flag"
  expect mistake("cause (Rounding): b")
    == "1:6: the name (rounding) is taken by a line of the report"
}

// A formula with N in each kind of place where a number can stand.
const places: List<Text> = [
  "N",
  "(a + N) * 2",
  "min(N)",
  "min(N, a)",
  "max(a,N)",
  "max(a, -N, 0)",
  "min(a, 2 ^ N)",
  "if(N < a, 1, 0)",
  "if(a < N, 0)",
  "if(a < 1, N)",
  "if(a < 1, 0, N)",
  "previous(a, N)",
  "previous(a, max(0, a * N))",
]

test "no number is split at its thousands separators, wherever it stands" (over: u32) {
  number = (1000 + Int(over)).with_commas() + each("", ".25", "%")
  for place in places {
    (before, _) = place.cut('N')
    (first_group, _) = number.cut(',')
    column = "forecast = {before}{first_group},".size
    message = mistake("cause A: a\nforecast = {place.replace("N", number)}")
    expect message.starts_with("2:{column}: ") and message.contains("remove the comma")
  }
}

test "any other comma means the same with a space beside it or without" {
  (left, ends_in_number) = each(
    ("0", true),
    ("1250", true),
    ("x1 * 2.5", true),
    ("5%", true),
    ("x1", false),
    ("(1)", false),
  )

  (right, starts_with_three_digits) = each(
    ("5", false),
    ("50", false),
    ("100", true),
    ("000 + 1", true),
    ("125.5", true),
    ("1000", false),
    ("1.5", false),
    ("10%", false),
    ("-100", false),
    ("x1", false),
  )

  start = "cause A: x1\nforecast = max({left}"
  spaced = parse("{start}, {right})")
  expect parse("{start} ,{right})") == spaced and parse("{start},\n{right})") == spaced
  if ends_in_number and starts_with_three_digits {
    expect mistake("{start},{right})").contains("put a space after it")
  } else {
    expect parse("{start},{right})") == spaced
  }
}

const long_model = """
  cause A: a,
    b
  net = a
    + b
    - 1
  forecast = max(
    net,
    2 *
    b)
  """

fn with_line(text: Str, at: Size) -> Text {
  var lines = long_model.lines().map(line => "{line}")
  lines.insert(at, text)
  lines.join("\n")
}

type RuleLength = Int where 2 <= it <= 120

test "a ruled line of any mark, anywhere, is refused or changes nothing" (length: RuleLength) {
  for mark in "-=_+*/^.~#%<>|–—─−".chars {
    for gap in ["", " "] {
      for at in 0..=long_model.lines().size {
        ruled = parse(with_line("  " + "{mark}{gap}".repeat(length), at)) catch _ { continue }
        expect ruled == parse(long_model)
      }
    }
  }
}

test "a line of dashes is refused where it starts, whatever blanks and comment it has" {
  indent = each("", "  ", "\t", "\u{a0}")
  line = indent + each("--", "---", "- -", "-- \t--") + each("", " ", "\r", "# a", "  # - b")
  for at in 0..=long_model.lines().size {
    expect mistake(with_line(line, at))
      .starts_with("{at + 1}:{indent.char_count() + 1}: a line of dashes")
  }
}

test "dashes are let be if there's just one, or more on their line, or in a comment" {
  formula = each("a - -b", "a--b", "a\n-\n-\nb", "a\n- # --\n-b", "a\n--b", "a --\n# ---\nb")
  expect parse("cause --: a, b\nforecast = {formula}").formulas
    == parse("cause A: a, b\nforecast = a - (-b)").formulas
}
