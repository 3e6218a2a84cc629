// The model file: which assumptions make up each cause, and the formulas that use them.
//
//     cause Prices: rent, fee
//     cause Caseload: households
//     forecast = households * (rent + fee)
import scan { Scanner }
import unicode
import ./formula { Formula, Scope, name_characters }
import ./mentions { with_all_they_mention }

pub data Group { cause: Text, assumptions: List<Text> }

// Each formula uses only `year`, the assumptions and the formulas before it, though it can look
// back at any assumption or formula. One is `forecast`.
pub type Model {
  pub readonly groups: List<Group>,
  pub readonly formulas: List<Formula>,
  pub readonly carried: Set<Text>,  // The assumptions and formulas that can reach a later year.
}
  // Causes are put in order by name, and Python's answers are looked up by it.
  claim @groups.all_distinct(group => group.cause)

pub fn Model.looks_back(self) -> Bool { not @carried.is_empty() }

pub fn Model.assumptions(self) -> List<Text> { @groups.flat_map(group => group.assumptions) }

// The assumptions that the forecast doesn't use, in order of name.
pub fn Model.unused_assumptions(self) -> List<Text> {
  spec reached = with_all_they_mention(["forecast"], @formulas)
  claim every name: Text {
    result.has(name) == (@assumptions().has(name) and not reached.has(name))
  }

  used = with_all_they_mention(["forecast"], @formulas)
  @assumptions().filter(name => not used.has(name)).sorted()
}

pub fn parse(text: Str) -> Model {
  var input = scan.new(text.trim_prefix("\u{feff}"), scan.Comments { line: "#" })
  check_each_line(input, find_other_line_end, "a line has to end with LF or CR LF")
  check_each_line(
    input,
    find_ruled_line,
    "a line of dashes would be read as minus signs: remove it or put # before it",
  )

  var model = Model { groups: [], formulas: [], carried: Set() }
  var scope = Scope { known: Set.of(["year"]) }
  while input.skip_to_token() is not none {
    if input.eat_keyword("cause", name_characters) {
      cause = read_cause_name(edit input, model.groups)
      model.groups.push(Group {
        cause,
        assumptions: read_assumption_names(edit input, edit scope.known),
      })

      expect_line_break(edit input, "a comma")
    } else {
      name = read_new_name(edit input, scope.known)
      input.expect_token("=")
      model.formulas.push(Formula { name, steps: formula.read_expression(edit input, edit scope) })
      scope.known.add(name)
      expect_line_break(edit input, "an operator")
    }
  }

  for each in scope.look_backs {
    if each.name == "year" or not scope.known.has(each.name) { fail each.refusal(input) }
  }

  if not model.formulas.any(each => each.name == "forecast") {
    fail input.error("there's no formula named forecast")
  }

  model.carried = with_all_they_mention(scope.look_backs.map(each => each.name), model.formulas)
  model
}

// Fails at the first mistake. `find_mistake` returns its offset in the line that it's given.
fn check_each_line(take input: Scanner, find_mistake: fn(Str) -> Int?, message: Str) {
  while not input.is_at_end() {
    start = input.offset()
    if find_mistake(input.eat_until('\n')) is some(at) { fail input.error_at(start + at, message) }
    _ = input.eat("\n")
  }
}

// Only an LF ends a comment, but an editor may start a new line at any of these too. What followed
// would then look like part of a formula, and be ignored.
fn find_other_line_end(line: Str) -> Int? {
  for (at, char) in unicode.char_indices(line) {
    if char is '\r' | '\u{b}' | '\u{c}' | '\u{85}' | '\u{2028}' | '\u{2029}' {
      return if unicode.trim(line[at..]).is_empty() { none } else { at }
    }
  }

  none
}

// A formula can go on over several lines, so a rule under a subtotal could reverse the next term.
fn find_ruled_line(line: Str) -> Int? {
  (code, _) = line.cut('#')
  if code.count("-") >= 2 and code.replace("-", "").is_blank() { code.find('-') } else { none }
}

const ends_cause_name = ascii_set(":#\r\n")

fn read_cause_name(edit input: Scanner, earlier: [Group]) -> Text {
  claim if succeeds {
    every group in earlier { group.cause != result }
  }

  start = input.offset()
  name = unicode.trim(input.eat_until_one_of(ends_cause_name))
  if name.is_empty() or not input.eat(":") {
    fail input.error("expected a cause's name and a colon, as in `cause Prices: rent, fee`")
  }

  if name.chars.any(each => each == '\t' or each.is_unsafe_to_print()) {
    fail input.error_at(start, "a cause's name can't have a control character")
  }

  if name.starts_with("*") {
    fail input.error_at(start, "a cause's name can't start with *, which marks a flag")
  }

  if unicode.name_key(name) == "(rounding)" {
    fail input.error_at(start, "the name (rounding) is taken by a line of the report")
  }

  if earlier.any(group => unicode.name_key(group.cause) == unicode.name_key(name)) {
    fail input.error_at(start, "there's already a cause named {name}")
  }

  name
}

fn read_assumption_names(edit input: Scanner, edit known: Set<Text>) -> List<Text> {
  var names = List<Text>()
  loop {
    name = read_new_name(edit input, known)
    known.add(name)
    names.push(name)
    if not input.eat_token(",") { return names }
  }
}

fn read_new_name(edit input: Scanner, known: Set<Text>) -> Text {
  _ = input.skip_to_token()
  start = input.offset()
  name = formula.read_name(edit input)
  if name == "cause" or known.has(name) {
    fail input.error_at(start, "the name {name} is already taken")
  }

  name
}

// Whatever follows a cause or a formula has to start a line, so that `1 000` and `2 x` are refused
// where they stand.
fn expect_line_break(edit input: Scanner, or_else: Str) {
  if input.skip_to_token() is none { return }
  (_, line_so_far) = input.text_since(0).cut_last('\n')
  if not (line_so_far is some(indent) and indent.is_blank()) {
    fail input.error("expected {or_else} or the end of the line")
  }
}
