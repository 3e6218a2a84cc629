// Reads a formula's arithmetic into steps for a stack machine, which mixtures.py runs. So no text
// that an analyst wrote is ever run as Python.
import scan { Scanner }
import ./fraction { Fraction }

pub type Operator = add | subtract | multiply | divide | power | least | greatest

// A symbol comes before any that it starts with, since the first match is taken.
pub table Comparison | symbol: Str {
  at_most            | "<="
  differs            | "<>"
  below              | "<"
  at_least           | ">="
  above              | ">"
  equals             | "="
}

pub type Step =
  | number(Fraction)
  | load(Text)
  | apply(Operator)  // Replaces the top two values by one.
  | skip(Size)  // Passes over this many steps.
  | skip_unless(Comparison, Size)  // Takes the top two values, and skips unless they compare so.
  | previous(Text, Size)  // Loads the year before's value and skips, if there's such a year.

pub data Formula { name: Text, steps: List<Step> }

// The names that the formula reads, in its own year or the one before, whichever branches are
// chosen.
pub fn Formula.mentions(self) -> List<Text> {
  claim every name: Text {
    result.has(name)
      == any step in @steps { step is :load(each) | :previous(each, _) and each == name }
  }

  @steps.filter_map(step => if step is :load(name) | :previous(name, _) { name } else { none })
}

// The NAME of a `previous`, and its place in the input.
pub data LookBack { name: Text, offset: Size }

// An expression may use only the `known` names. But `previous` can name what's defined further
// down, so those names are collected for the caller to check.
pub data Scope { known: Set<Text>, look_backs: List<LookBack> = [] }

pub const name_characters = ascii_set_where(c => c is 'a'..='z' | 'A'..='Z' | '0'..='9' | '_')
const digit_characters = ascii_set("0123456789")
const number_characters = ascii_set("0123456789.%")

// Reads the name of an assumption, a formula or a function.
pub fn read_name(edit input: Scanner) -> Text {
  first = input.skip_to_token() else fail input.error("expected a name")
  if not first.is_letter() { fail input.error("expected a name") }
  input.eat_while(name_characters)
}

// Reads as much of the input as makes an expression.
pub fn read_expression(edit input: Scanner, edit scope: Scope) -> List<Step> {
  read_sum(edit input, edit scope) catch TooDeep(_) {
    fail input.error("this is nested too deeply")
  }
}

fn read_sum(edit input: Scanner, edit scope: Scope) -> List<Step> {
  var steps = read_product(edit input, edit scope)
  while eat_operator(edit input, [("+", :add), ("-", :subtract)]) is some(operator) {
    steps.append(read_product(edit input, edit scope))
    steps.push(:apply(operator))
  }

  steps
}

fn read_product(edit input: Scanner, edit scope: Scope) -> List<Step> {
  var steps = read_factor(edit input, edit scope)
  while eat_operator(edit input, [("*", :multiply), ("/", :divide)]) is some(operator) {
    steps.append(read_factor(edit input, edit scope))
    steps.push(:apply(operator))
  }

  steps
}

fn eat_operator(edit input: Scanner, choices: [(Str, Operator)]) -> Operator? {
  for (symbol, operator) in choices {
    if input.eat_token(symbol) { return operator }
  }

  none
}

// As in algebra, -2^2 is -(2^2), and 2^3^2 is 2^(3^2).
fn read_factor(edit input: Scanner, edit scope: Scope) -> List<Step> {
  max_depth 500  // Every kind of nesting passes through here.

  is_negated = input.eat_token("-")
  var steps = if is_negated {
    read_factor(edit input, edit scope)
  } else {
    read_atom(edit input, edit scope)
  }

  if is_negated {
    steps.extend([:number(Fraction.whole(-1)), :apply(:multiply)])
  } else if input.eat_token("^") {
    steps.append(read_factor(edit input, edit scope))
    steps.push(:apply(:power))
  }

  steps
}

fn read_atom(edit input: Scanner, edit scope: Scope) -> List<Step> {
  if input.eat_token("(") {
    steps = read_sum(edit input, edit scope)
    input.expect_token(")")
    return steps
  }

  start = input.offset()
  digits = input.eat_while(number_characters)
  if not digits.is_empty() {
    number = fraction.parse(digits) else fail input.error_at(start, "{digits} isn't a number")
    check_for_thousands_separator(input)
    return [:number(number)]
  }

  name = read_name(edit input) catch _ { fail input.error("expected a number, a name or (") }
  if not input.eat_token("(") {
    if not scope.known.has(name) {
      fail input.error_at(start, "{name} isn't an assumption or a formula above this one")
    }

    return [:load(name)]
  }

  steps = match name {
    "min" => read_extreme(edit input, edit scope, :least)
    "max" => read_extreme(edit input, edit scope, :greatest)
    "if" => read_choice(edit input, edit scope)
    "previous" => read_previous(edit input, edit scope)
    else =>
      fail input.error_at(start, "{name} isn't a function: there are min, max, if and previous")
  }

  input.expect_token(")")
  steps
}

// The input is just past a number. Among a function's arguments, 1,500 would be read as 1 and 500.
fn check_for_thousands_separator(input: Scanner) {
  after_comma = input.rest.strip_prefix(",") else return
  if after_comma.bytes.skip(0, digit_characters) == 3 {
    fail input.error(
      "this looks like a thousands separator: remove the comma or put a space after it"
    )
  }
}

// Reads the two or more arguments of min or max.
fn read_extreme(edit input: Scanner, edit scope: Scope, operator: Operator) -> List<Step> {
  var steps = read_sum(edit input, edit scope)
  input.expect_token(",")
  loop {
    steps.append(read_sum(edit input, edit scope))
    steps.push(:apply(operator))
    if not input.eat_token(",") { return steps }
  }
}

// Reads the arguments of if(a < b, c, d). Only the branch that's chosen is run.
fn read_choice(edit input: Scanner, edit scope: Scope) -> List<Step> {
  var steps = read_sum(edit input, edit scope)
  comparison = read_comparison(edit input)
  steps.append(read_sum(edit input, edit scope))
  input.expect_token(",")
  var if_so = read_sum(edit input, edit scope)
  input.expect_token(",")
  if_not = read_sum(edit input, edit scope)

  if_so.push(:skip(if_not.size))
  steps.push(:skip_unless(comparison, if_so.size))
  steps + if_so + if_not
}

fn read_comparison(edit input: Scanner) -> Comparison {
  for comparison in Comparison.all {
    if input.eat_token(comparison.symbol) { return comparison }
  }

  fail input.error("expected one of < <= = <> >= >")
}

// Reads the arguments of previous(NAME, FIRST). FIRST is run only in the first year.
fn read_previous(edit input: Scanner, edit scope: Scope) -> List<Step> {
  _ = input.skip_to_token()
  offset = input.offset()
  name = read_argument_as_text(edit input)
  if name.is_empty() { fail input.error("expected a name") }

  look_back = LookBack { name, offset }
  if not name.bytes.all(byte => name_characters.has(byte)) { fail look_back.refusal(input) }
  scope.look_backs.push(look_back)
  input.expect_token(",")
  first = read_sum(edit input, edit scope)
  [Step.previous(name, first.size)] + first
}

// Reads whatever stands as an argument, so that a message can repeat it. A space takes the place of
// any comments and line breaks.
fn read_argument_as_text(edit input: Scanner) -> Text {
  var text = "", depth = 0
  loop {
    end = input.offset()
    byte = input.skip_to_token() else return text
    if depth == 0 and byte is ',' | ')' { return text }
    if byte == '(' { depth += 1 } else if byte == ')' { depth -= 1 }
    if input.offset() > end { text.push(' ') }
    text.push_char(input.next() else panic("a token was found"))
  }
}

pub fn LookBack.refusal(self, input: Scanner) -> scan.ParseError {
  input.error_at(@offset, "previous needs the name of an assumption or a formula, not {@name}")
}
