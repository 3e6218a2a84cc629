// These tests run the real main, and the real Python, on a simulated machine.
import big { Integer }
import random
import sim
import tasks
import server/scenarios { CommandResult, run_command, start_command }
import ./budgets { Budget, Definition, Input }
import ./mixtures { Averages, Mixtures, Undefined }
import ./plain_report
import ./written_out

// The command's three files.
data Files { model: Text, old_set: Text, new_set: Text }

const file_names = "m.model old.csv new.csv"

// Runs `scene` on a new machine that has just these files.
fn Files.on_machine(self, scene: fn()) {
  files = [("m.model", @model.bytes), ("old.csv", @old_set.bytes), ("new.csv", @new_set.bytes)]
  scenarios.run(main, autostart: false, files: files, scene)
}

fn Files.run(self, options: Str = "") -> CommandResult {
  var run = CommandResult {}
  @on_machine(() => { run = run_command("{file_names} {options}") })
  run
}

fn Files.of(budget: Budget) -> Files {
  Files { model: budget.model_file(), old_set: budget.old_file(), new_set: budget.new_file() }
}

// In its one year, 2027, the forecast rises from 25 to 40.
const funds_per_place = Files {
  model: "cause Funding: funds\ncause Places: open, closed\nforecast = funds / (open - closed)\n",
  old_set: "assumption,2027\nfunds,100\nopen,5\nclosed,1\n",
  new_set: "assumption,2027\nfunds,120\nopen,4\nclosed,1\n",
}

// A report's lines as the plain version writes them, with one space between words.
fn unpadded_lines(report: Str) -> List<Text> {
  report.lines().map(line => line.words().list().join(" "))
}

test "a year is explained" with scenarios {
  stdout = """
    2027: the forecast rose by 15.0
      Old forecast  25.0
        Places      +9.2  open: 5 to 4
        Funding     +5.8  funds: 100 to 120
      New forecast  40.0

    """

  expect funds_per_place.run("--decimals 1") == CommandResult { stdout }
}

test "--exact prints fractions" with scenarios {
  stdout = """
    2027: the forecast rose by 15
      Old forecast     25
        Places      +55/6  open: 5 to 4
        Funding     +35/6  funds: 100 to 120
      New forecast     40

    """

  expect funds_per_place.run("--exact") == CommandResult { stdout }
}

test "the threshold for a flag can be moved" with scenarios {
  // Funding's effect is 5 or 20/3, which is a span of 2/7 of their average.
  expect funds_per_place.run("--flag-above 28").stdout.contains("* Funding depends heavily")
  expect not funds_per_place.run("--flag-above 29").stdout.contains("*")
}

test "only the year with an undefined mixture is withheld" with scenarios {
  model = "cause Opening: open\ncause Closing: closed\nforecast = 6 / (open - closed)"
  old_set = "assumption,2028,2027,2026\nopen,3,3,3\nclosed,1,1,1\n"
  new_set = "assumption,2027,2028,2029\nopen,5,4,1\nclosed,3,1,1\n"
  stdout = """
    2026: not compared, because only the old assumptions cover it

    2027: withheld, because forecast divides by zero in this mixture
      Closing  new  closed = 3
      Opening  old  open = 3

    2028: the forecast fell by 1.00
      Old forecast   3.00
        Opening     -1.00  open: 3 to 4
        Closing      0.00  unchanged
      New forecast   2.00

    2029: not compared, because only the new assumptions cover it

    """

  expect Files { model, old_set, new_set }.run() == CommandResult { exit_code: 1, stdout }
}

test "many revised causes get a warning, and are still tried" with scenarios {
  numbers = List.filled_by(40, at => at)
  causes = numbers.map(n => "cause C{n}: x{n}\n").join("")
  model = causes + "forecast = 1 / ({numbers.map(n => "x{n}").join(" + ")})"
  old_set = "assumption,2027\n" + numbers.map(n => "x{n},0\n").join("")
  new_set = "assumption,2027\n" + numbers.map(n => "x{n},1\n").join("")
  run = Files { model, old_set, new_set }.run()
  expect run.exit_code == 1 and run.stdout.starts_with("2027: withheld")
  expect run.stderr
    == "forecast-moved: 2027 has 40 revised causes, so its 2^40 mixtures may take a long time\n"
}

fn refusal(message: Str) -> CommandResult {
  CommandResult { exit_code: 2, stderr: "forecast-moved: {message}\n" }
}

test "bad input is refused before anything is printed" with scenarios {
  funds_per_place.on_machine(() => {
    expect run_command("m.model old.csv x") == refusal("x: no such file or folder")
  })

  expect Files { ..funds_per_place, model: "\nforecast = 1 +" }.run()
    == refusal("m.model:2:15: expected a number, a name or (")
  expect Files { ..funds_per_place, old_set: "assumption,2027\nfunds,1\nrent,1" }.run()
    == refusal("old.csv:3: \"rent\" isn't in any cause")
  expect Files { ..funds_per_place, new_set: "assumption,2027\nfunds,1\nopen,1" }.run()
    == refusal("new.csv: there's no row for closed")
  expect Files { ..funds_per_place, new_set: "assumption,2030\nfunds,1\nopen,1\nclosed,0" }.run()
    == refusal("old.csv and new.csv have no year in common")
  expect funds_per_place.run("--decimals -1").exit_code == 2
}

test "a revision compounds into later years" with scenarios {
  model = """
    cause Prices: inflation
    cause Caseload: people
    index = previous(index, 1) * (1 + inflation)
    forecast = people * index
    """
  old_set = "assumption,2027,2028,2029\ninflation,10%,10%,10%\npeople,1000,1000,1000\n"
  new_set =
    "assumption,2030,2029,2028,2027\ninflation,10%,0.1,15%,20%\npeople,1000,1000,1200,1100\n"
  stdout = """
    2027: the forecast rose by 220.00
      Old forecast  1,100.00
        Caseload     +115.00  people: 1000 to 1100
        Prices       +105.00  inflation: 10% to 20%
      New forecast  1,320.00

    2028: the forecast rose by 446.00
      Old forecast  1,210.00
        Caseload     +259.00  people: 1000 to 1200
        Prices       +187.00  inflation: 10% to 15%
                              inflation: revised earlier, in 2027
      New forecast  1,656.00

    2029: the forecast rose by 187.00
      Old forecast  1,331.00
        Prices       +187.00  inflation: revised earlier, in 2027, 2028
        Caseload        0.00  unchanged
      New forecast  1,518.00

    2030: not compared, because only the new assumptions cover it

    """

  expect Files { model, old_set, new_set }.run() == CommandResult { stdout }
}

test "several causes feed one balance" with scenarios {
  model = """
    cause Rates: rate
    cause Policy: deficit
    cause Opening debt: opening
    interest = rate * previous(debt, opening)
    debt = previous(debt, opening) + deficit + interest
    forecast = interest
    """
  old_set = "assumption,2027,2028,2029\nrate,10%,10%,10%\ndeficit,0,0,0\nopening,100,100,100\n"
  new_set = "assumption,2027,2028,2029\nrate,10%,20%,20%\ndeficit,50,0,0\nopening,100,100,100\n"
  stdout = """
    2027: the forecast didn't move
      Old forecast    10
        Opening debt   0  unchanged
        Policy         0  deficit: 0 to 50
        Rates          0  unchanged
      New forecast    10

    2028: the forecast rose by 21
      Old forecast       11
        Rates         +27/2  rate: 10% to 20%
      * Policy        +15/2  deficit: revised earlier, in 2027
        Opening debt      0  unchanged
      New forecast       32
      * Policy depends heavily on the other causes. Its effect ranges between:
           +5  if applied first
          +10  if applied after Rates

    2029: the forecast rose by 263/10
      Old forecast     121/10
        Rates         +351/20  rate: 10% to 20%
                               rate: revised earlier, in 2028
      * Policy          +35/4  deficit: revised earlier, in 2027
        Opening debt        0  unchanged
      New forecast      192/5
      * Policy depends heavily on the other causes. Its effect ranges between:
          +11/2  if applied first
            +12  if applied after Rates

    """

  expect Files { model, old_set, new_set }.run("--exact") == CommandResult { stdout }
}

test "previous can be a name, and FIRST is worked out only in the first year" with scenarios {
  model = """
    cause Claims: claims, fee
    cause Backlog: previous
    forecast = fee * previous(claims, 60 / previous)
    """
  old_set = "assumption,2027,2028,2029\nclaims,10,10,10\nfee,2,2,2\nprevious,6,0,0\n"
  new_set = "assumption,2027,2028,2029\nclaims,15,10,10\nfee,3,3,2\nprevious,6,0,0\n"
  stdout = """
    2027: the forecast rose by 10
      Old forecast   20
        Claims      +10  claims: 10 to 15
                         fee: 2 to 3
        Backlog       0  unchanged
      New forecast   30

    2028: the forecast rose by 25
      Old forecast   20
        Claims      +25  claims: revised earlier, in 2027
                         fee: 2 to 3
        Backlog       0  unchanged
      New forecast   45

    2029: the forecast didn't move
      Old forecast  20
        Backlog      0  unchanged
        Claims       0  claims: revised earlier, in 2027
      New forecast  20

    """

  expect Files { model, old_set, new_set }.run("--decimals 0") == CommandResult { stdout }
}

test "an undefined value withholds each year that reads it" with scenarios {
  model = """
    cause Funding: budget
    cause Caseload: people
    rate = budget / people
    reserve = previous(reserve, 0) + rate
    forecast = reserve
    """
  old_set = "assumption,2027,2028,2029\nbudget,100,100,100\npeople,10,10,10\n"
  new_set = "assumption,2027,2028,2029\nbudget,120,100,100\npeople,10,0,10\n"
  stdout = """
    2027: the forecast rose by 2.00
      Old forecast  10.00
        Funding     +2.00  budget: 100 to 120
        Caseload     0.00  unchanged
      New forecast  12.00

    2028: withheld, because rate divides by zero in this mixture
      Caseload  new  people = 0
      Funding   old  budget = 100

    2029: withheld, because rate divides by zero in 2028 in this mixture
      Caseload  new  people = 10
      Funding   old  budget = 100

    """

  expect Files { model, old_set, new_set }.run() == CommandResult { exit_code: 1, stdout }
}

test "a year that never reads an undefined value is explained" with scenarios {
  model = """
    cause Funding: budget
    cause Caseload: people
    rate = budget / people
    spent = previous(spent, 0) + budget
    forecast = spent + previous(rate, 0)
    """
  old_set = "assumption,2027,2028,2029\nbudget,100,100,100\npeople,10,10,10\n"
  new_set = "assumption,2027,2028,2029\nbudget,120,100,100\npeople,0,10,10\n"
  stdout = """
    2027: withheld, because rate divides by zero in this mixture
      Caseload  new  people = 0
      Funding   old  budget = 100

    2028: withheld, because rate divides by zero in 2027 in this mixture
      Caseload  new  people = 10
      Funding   old  budget = 100

    2029: the forecast rose by 20.00
      Old forecast  310.00
        Funding     +20.00  budget: revised earlier, in 2027
        Caseload      0.00  people: revised earlier, in 2027
      New forecast  330.00

    """

  expect Files { model, old_set, new_set }.run() == CommandResult { exit_code: 1, stdout }
}

test "a model that looks back at an unknown name is refused" with scenarios {
  model = "cause Policy: deficit\ndebt = previous(balance, 0) + deficit\nforecast = debt\n"
  old_set = "assumption,2027\ndeficit,1\n"
  new_set = "assumption,2027\ndeficit,2\n"
  expect Files { model, old_set, new_set }.run()
    == refusal("m.model:2:17: previous needs the name of an assumption or a formula, not balance")
}

// Both sets have one assumption, which is 1 in each of their years.
fn over_years(formula: Str, old_years: Str, new_years: Str) -> Files {
  Files {
    model: "cause A: a\nforecast = {formula}",
    old_set: set_of_ones(old_years),
    new_set: set_of_ones(new_years),
  }
}

fn set_of_ones(years: Str) -> Text {
  "assumption,{years}\na{",1".repeat(years.split(',').count())}"
}

test "to look back, both sets have to begin in the same year and skip none" with scenarios {
  rule = "the model uses previous, so both sets have to begin in the same year and skip none"
  (old_years, new_years, gaps) = each(
    ("2026,2027,2028", "2027,2028,2029", "new.csv lacks 2026"),
    ("2028", "2028,2027,2026", "old.csv lacks 2026"),
    ("2027,2029", "2027,2028,2029", "old.csv lacks 2028"),
    ("2027", "2033,2030,2028,2027", "new.csv lacks 2029"),  // That's past the end of the old set.
    ("2027,2028,2030", "2028,2030", "old.csv lacks 2029 and new.csv lacks 2027"),
    ("0,9223372036854775807", "0", "old.csv lacks 1"),
  )

  for formula in ["previous(a, 0)", "if(1 < 2, a, previous(forecast, 0))"] {
    expect over_years(formula, old_years, new_years).run() == refusal("{gaps}: {rule}")
  }

  expect over_years("a", old_years, new_years).run().exit_code == 0
}

test "sets that share no year are told which one they need in order to look back" with scenarios {
  run = over_years("previous(a, 0)", "2020,2021", "2030").run()
  expect run.exit_code == 2 and run.stderr.starts_with("forecast-moved: new.csv lacks 2020: ")
}

test "a model that looks back takes columns in any order, and a longer set" with scenarios {
  run = over_years("previous(a, 0)", "2029,2027,2030,2028", "2028,2027").run()
  expect run.exit_code == 0 and run.stdout.count("didn't move") == 2
  expect run.stdout.count("not compared") == 2
}

// Everything that Unicode counts as the end of a line. Editors differ on all but the first two.
const line_ends: List<Text> = [
  "\n",
  "\r\n",
  "\r",
  "\u{b}",
  "\u{c}",
  "\u{85}",
  "\u{2028}",
  "\u{2029}",
]

// A copy of the text for each of its lines, in which just that line has this end.
fn with_one_line_end(text: Str, line_end: Str) -> List<Text> {
  List.filled_by(text.lines().size, changed => {
    var edited = ""
    for at, line in text.lines() {
      edited.add("{line}{if at == changed { line_end } else { "\n" }}")
    }

    edited
  })
}

test "however a line of a file ends, the report is the same or the file is refused" with scenarios {
  model = """
    # Places
    cause Funding: funds  # in dollars
    cause Places: open,  # at the year's start
      closed
    forecast = funds  # for each place
      / open  # less those that closed
      - closed
    # The end

    """

  files = Files { ..funds_per_place, model }
  expected = files.run()
  expect expected.exit_code == 0
  for kind, line_end in line_ends {
    edits = with_one_line_end(files.model, line_end).map(text => Files { ..files, model: text })
      + with_one_line_end(files.old_set, line_end).map(text => Files { ..files, old_set: text })
      + with_one_line_end(files.new_set, line_end).map(text => Files { ..files, new_set: text })
    for edited in edits {
      run = edited.run()
      expect run == expected or (kind >= 2 and run.exit_code == 2 and run.stdout == "")
    }
  }
}

test "the report stops at a year that has no sound answer from Python" with scenarios {
  one = Integer.from_int(1)
  empty = Averages { denominator: one, old_forecast: one, new_forecast: one, by_cause: Map() }
  Mixtures.average.answer_next(:ok(:averaged(empty)))
  expect funds_per_place.run() == CommandResult {
    exit_code: 3,
    stderr: "forecast-moved: stopped at 2027: Python's figures don't add up, which is a bug\n",
  }

  Mixtures.average.answer_next(:malformed)
  expect funds_per_place.run() == CommandResult {
    exit_code: 3,
    stderr: "forecast-moved: stopped at 2027: Python didn't answer\n",
  }
}

// Withholds each year before `fatal_year`. Then it panics, as a call to Python does if Python
// raises an exception or its process is lost.
type DyingPython { fatal_year: Int }

DyingPython is Mixtures {
  fn average(
    self,
    _formulas: [Formula],
    year: Int,
    _past: Past,
    _revised: [Cause],
    _unchanged: [Cause],
  ) -> Mixtures.average {
    if year == @fatal_year { panic("Python died") }
    :ok(:undefined(Undefined {
      new_causes: [],
      formula: "forecast",
      year,
      flaw: :division_by_zero,
    }))
  }
}

test "whichever year Python dies in, the report stops there and says so" with scenarios {
  sim.allow_panics(1)
  years = [2027, 2028, 2029]
  finished = each(0..years.size)
  with Mixtures = DyingPython { fatal_year: years[finished] } {
    zeros = "assumption,2027,2028,2029\na,0,0,0"
    run = Files { model: "cause A: a\nforecast = 1 / a", old_set: zeros, new_set: zeros }.run()
    expect run.exit_code == 3 and run.stdout.count("withheld") == finished
    expect run.stderr.contains("forecast-moved: stopped at {years[finished]}: ")
  }
}

// Takes this long over each year from 2027, and then passes the question on.
type SlowPython { delays: List<Duration> }

SlowPython is Mixtures {
  fn average(
    self,
    formulas: [Formula],
    year: Int,
    past: Past,
    revised: [Cause],
    unchanged: [Cause],
  ) -> Mixtures.average {
    _ = tasks.sleep(@delays[year - 2027])
    Mixtures.average(formulas, year, past, revised, unchanged)
  }
}

fn slow_warning(year: Int) -> Text {
  "forecast-moved: {year} is slow to work out exactly, and the run may take very long; see README.md\n"
}

table Pace | delay: Duration {
  quick    | 0s
  nearly   | 4s
  slow     | 6s
  slowest  | 20s
}

test "the first year to take five seconds gets the only warning, and nothing else changes" (
  seed: u64,
  paces: [Pace; 3],
) with scenarios {
  budget = budgets.draw(seed, may_look_back: true)
  var expected = CommandResult {}
  expected = Files.of(budget).run("--total")
  if paces.find_where(pace => pace.delay >= 5s) is some(at) {
    expected.stderr.add(slow_warning(2027 + at))
  }

  with Mixtures = SlowPython { delays: paces.map(pace => pace.delay) } {
    expect Files.of(budget).run("--total") == expected
  }
}

test "a slow year is warned about at five seconds, while it's still being worked out"
    with scenarios {
  sim.set_max_delay(0ms)
  with Mixtures = SlowPython { delays: [1h] } {
    funds_per_place.on_machine(() => {
      process = start_command(file_names)
      expect process.wait_for_exit(4900ms) is none and process.stderr() == ""
      expect process.wait_for_exit(200ms) is none and process.stderr() == slow_warning(2027)
      expect process.wait_for_exit(2h) == 0 and process.stderr() == slow_warning(2027)
      expect process.stdout().starts_with("2027: the forecast rose by 15.00")
    })
  }
}

test "a reader that goes away ends the tool with 141" with scenarios {
  funds_per_place.on_machine(() => {
    process = start_command(file_names)
    process.close_output()
    expect process.wait_for_exit(1m) == 141
  })
}

// Values this small often tie, stay the same, or make a divisor zero.
type Small = Int where -2 <= it <= 3

fn set_of_four(values: [Small; 4]) -> Text {
  [a, b, c, d] = values
  "assumption,2027\na,{a}\nb,{b}\nc,{c}\nd,{d}\n"
}

// Runs the command with the causes in this order.
fn run_in_order(order: [Int], old_values: [Small; 4], new_values: [Small; 4]) -> CommandResult {
  causes = ["cause X: a\n", "cause Y: b, c\n", "cause Z: d\n"]
  model = order.map(at => causes[at]).join("") + "forecast = a * d / 3 + 7 / (a + b + c * d + 4)"
  files = Files { model, old_set: set_of_four(old_values), new_set: set_of_four(new_values) }
  files.run("--decimals 0")
}

test "reordering the causes changes nothing" (old_values: [Small; 4], new_values: [Small; 4])
    with scenarios {
  first = run_in_order([0, 1, 2], old_values, new_values)
  expect first.exit_code <= 1
  for order in [[0, 2, 1], [1, 0, 2], [1, 2, 0], [2, 0, 1], [2, 1, 0]] {
    expect run_in_order(order, old_values, new_values) == first
  }
}

test "a year is withheld if any mixture is undefined, and otherwise its printed column adds up" (
  old_values: [Small; 4],
  new_values: [Small; 4],
) with scenarios {
  sets = [old_values, new_values]
  is_undefined = sets.any(x => sets.any(y => sets.any(z => x[0] + y[1] + y[2] * z[3] + 4 == 0)))
  run = run_in_order([0, 1, 2], old_values, new_values)
  expect run.exit_code == if is_undefined { 1 } else { 0 }
  if is_undefined { return }

  var total = 0
  for line in run.stdout.lines()[1..] {
    if line.starts_with("     ") { continue }  // It only lists another revised assumption.
    figure = line.words().filter_map(word => word.to_int()).first() else panic("it has no figure")
    if line.starts_with("  New forecast") {
      expect figure == total
      return
    }

    total += figure
  }

  panic("there's no new forecast")
}

test "reordering the causes of any budget changes nothing" (seed: u64, may_look_back: Bool)
    with scenarios {
  var budget = budgets.draw(seed, may_look_back), rng = random.new(seed)
  options = each("--decimals 1", "--decimals 1 --total")
  first = Files.of(budget).run(options)
  expect first.exit_code <= 1
  for _ in 0..3 {
    rng.shuffle(edit budget.causes)
    expect Files.of(budget).run(options) == first
  }
}

// Returns the report's lines, without their padding.
fn compare_with_plain_version(seed: u64, may_look_back: Bool, flag_above: u8) -> List<Text> {
  budget = budgets.draw(seed, may_look_back)
  expected = plain_report.lines(budget, flag_above)
  run = Files.of(budget).run("--exact --flag-above {flag_above}")
  expect unpadded_lines(run.stdout) == expected
  expect run.exit_code == if expected.any(line => line.contains("withheld")) { 1 } else { 0 }
  expect run.stderr == plain_report.warnings(budget)
  expected
}

test "a budget's report agrees with applying its causes in every order" (
  seed: u64,
  may_look_back: Bool,
  flag_above: u8,
) with scenarios {
  _ = compare_with_plain_version(seed, may_look_back, flag_above)
}

test "200 budgets agree with the plain version, and between them have every kind of line"
    with scenarios {
  var lines = List<Text>()
  for seed in 0..200 {
    lines.append(compare_with_plain_version(u64(seed), may_look_back: false, flag_above: 50))
  }

  for words in [
    "rose by", "fell by", "didn't move", "0 unchanged", "if applied first", "if applied after",
    " and ", "because base", "because rate", "because forecast", "divides by zero", "isn't whole",
    " new x", " old x",
  ] {
    expect lines.any(line => line.contains(words))
  }
}

test "200 budgets that look back agree too, and have every kind of line that looking back adds"
    with scenarios {
  var lines = List<Text>()
  for seed in 0..200 {
    lines.append(compare_with_plain_version(u64(seed), may_look_back: true, flag_above: 50))
  }

  for words in [
    "revised earlier, in 2028",
    "revised earlier, in 2027, 2028",
    "zero in 2027",
    "zero in 2028",
    "whole in 2027",
  ] {
    expect lines.any(line => line.contains(words))
  }

  expect lines.any(line => line.contains(" 0 x") and line.contains("revised earlier"))
}

test "an unchanged assumption counts for no more than a constant, whichever cause it's in" (
  seed: u64,
  may_look_back: Bool,
) with scenarios {
  // Each formula is multiplied by k, which stays at 3/2.
  var budget = budgets.draw(seed, may_look_back)
  for edit formula in budget.formulas {
    formula.expression = :infix(:name("k"), "*", formula.expression)
  }

  constant = Definition { name: "k", expression: :number("1.5") }
  expected = Files.of(Budget { ..budget, formulas: [constant] + budget.formulas }).run("--exact")
  expect expected.exit_code <= 1
  for cause in budget.causes {
    input = Input {
      name: "k",
      cause,
      old_values: ["1.5", "3/2", "1.5"],
      new_values: ["1.50", "150%", "1.5"],
    }

    run = Files.of(Budget { ..budget, inputs: budget.inputs + [input] }).run("--exact")
    expect run.exit_code == expected.exit_code

    // Only a withheld year's mixture mentions it.
    expect run.stdout.lines().filter(line => not line.contains(" k = ")) == expected.stdout.lines()
  }
}

fn report_by_year(budget: Budget) -> List<Text> {
  run = Files.of(budget).run("--exact")
  expect run.exit_code <= 1
  run.stdout.split_text("\n\n").map(block => block.trim() + "\n")
}

// A year's words and figures, less the reasons, which all start with x or are "unchanged".
fn without_reasons(report: Str) -> List<Text> {
  report.lines().flat_map(line => {
    words = line.words().map(word => "{word}")
    end = words.find_where(word => word.starts_with("x") or word == "unchanged") else words.size
    copy words[..end]
  })
}

test "a year's figures are those that come of writing the earlier years out in full" (seed: u64)
    with scenarios {
  budget = budgets.draw(seed, may_look_back: true)
  reports = report_by_year(budget)
  for at, report in reports {
    in_full = report_by_year(written_out.up_to(at, budget))[at]

    // Written out, an earlier year's formulas are this year's own, even if nothing reads them.
    if reports[..=at].any(each => each.contains("withheld")) {
      expect in_full.contains("withheld")
    } else {
      expect without_reasons(report) == without_reasons(in_full)
    }
  }
}

test "revising a later year never changes an earlier year's explanation" (seed: u64)
    with scenarios {
  var budget = budgets.draw(seed, may_look_back: true), rng = random.new(seed)
  before = report_by_year(budget)
  for at in reverse 1..budgets.years.size {
    for edit input in budget.inputs {
      input.old_values[at] = "{rng.between(-1, 2)}"
      input.new_values[at] = "{rng.between(-1, 2)}"
    }

    expect report_by_year(budget)[..at] == before[..at]
  }
}

const product_model = """
  cause Prices: price
  cause Caseload: people
  cause Policy: share
  forecast = price * people * share
  """

test "a total follows the years" with scenarios {
  old_set = "assumption,2027,2028,2029\nprice,10,10,10\npeople,100,100,100\nshare,50%,50%,50%\n"
  new_set = "assumption,2027,2028,2029\nprice,12,11,10\npeople,100,110,130\nshare,50%,50%,0.5\n"
  stdout = """
    2027: the forecast rose by 100.00
      Old forecast   500.00
        Prices      +100.00  price: 10 to 12
        Caseload       0.00  unchanged
        Policy         0.00  unchanged
      New forecast   600.00

    2028: the forecast rose by 105.00
      Old forecast  500.00
        Caseload    +52.50  people: 100 to 110
        Prices      +52.50  price: 10 to 11
        Policy        0.00  unchanged
      New forecast  605.00

    2029: the forecast rose by 150.00
      Old forecast   500.00
        Caseload    +150.00  people: 100 to 130
        Policy         0.00  unchanged
        Prices         0.00  unchanged
      New forecast   650.00

    Total of 3 years, 2027 to 2029: the forecast rose by 355.00
      Old forecast  1,500.00
        Caseload     +202.50
        Prices       +152.50
        Policy          0.00  unchanged
      New forecast  1,855.00

    """

  expect Files { model: product_model, old_set, new_set }.run("--total") == CommandResult { stdout }
}

test "a total's notes list the years in which each cause is starred" with scenarios {
  old_set = "assumption,2027,2028,2029\nprice,10,10,10\npeople,100,100,100\nshare,1,1,1\n"
  new_set = "assumption,2027,2028,2029\nprice,11,11,20\npeople,105,200,300\nshare,1,1,1\n"
  stdout = """
    2027: the forecast rose by 155.00
      Old forecast  1,000.00
        Prices       +102.50  price: 10 to 11
        Caseload      +52.50  people: 100 to 105
        Policy          0.00  unchanged
      New forecast  1,155.00

    2028: the forecast rose by 1,200.00
      Old forecast   1,000.00
        Caseload    +1,050.00  people: 100 to 200
      * Prices        +150.00  price: 10 to 11
        Policy           0.00  unchanged
      New forecast   2,200.00
      * Prices depends heavily on the other causes. Its effect ranges between:
          +100.00  if applied first
          +200.00  if applied after Caseload

    2029: the forecast rose by 5,000.00
      Old forecast   1,000.00
      * Caseload    +3,000.00  people: 100 to 300
      * Prices      +2,000.00  price: 10 to 20
        Policy           0.00  unchanged
      New forecast   6,000.00
      * Caseload depends heavily on the other causes. Its effect ranges between:
          +2,000.00  if applied first
          +4,000.00  if applied after Prices
      * Prices depends heavily on the other causes. Its effect ranges between:
          +1,000.00  if applied first
          +3,000.00  if applied after Caseload

    Total of 3 years, 2027 to 2029: the forecast rose by 6,355.00
      Old forecast   3,000.00
      * Caseload    +4,102.50
      * Prices      +2,252.50
        Policy           0.00  unchanged
      New forecast   9,355.00
      * Caseload depends heavily on the other causes in 2029.
      * Prices depends heavily on the other causes in 2028, 2029.

    """

  expect Files { model: product_model, old_set, new_set }.run("--total") == CommandResult { stdout }
}

test "a total is withheld if any of its years is" with scenarios {
  model = "cause A: a\nforecast = 1 / a"
  old_set = "assumption,2026,2027,2028,2029\na,0,1,1,1"
  (new_set, total) = each(
    ("year,2027,2028,2029\na,2,0,2", "3 years, 2027 to 2029: withheld, because 2028 is"),
    ("year,2029,2028,2027\na,0,2,0", "3 years, 2027 to 2029: withheld, because 2027, 2029 are"),
    ("year,2026,2030\na,1,1", "1 year, 2026: withheld, because 2026 is"),
  )

  stdout = Files { model, old_set, new_set }.run().stdout + "\nTotal of {total} withheld\n"
  expect Files { model, old_set, new_set }.run("--total") == CommandResult { exit_code: 1, stdout }
}

test "a total can be printed in fractions" with scenarios {
  old_set = "assumption,2027,2028\nprice,1,1\npeople,1,1\nshare,1,1\n"
  new_set = "assumption,2027,2028\nprice,2/3,6/7\npeople,1,4/5\nshare,1,1\n"
  stdout = """
    2027: the forecast fell by 1/3
      Old forecast     1
        Prices      -1/3  price: 1 to 2/3
        Caseload       0  unchanged
        Policy         0  unchanged
      New forecast   2/3

    2028: the forecast fell by 11/35
      Old forecast       1
        Caseload    -13/70  people: 1 to 4/5
        Prices       -9/70  price: 1 to 6/7
        Policy           0  unchanged
      New forecast   24/35

    Total of 2 years, 2027 to 2028: the forecast fell by 68/105
      Old forecast        2
        Prices      -97/210
        Caseload     -13/70
        Policy            0  unchanged
      New forecast  142/105

    """

  expect Files { model: product_model, old_set, new_set }.run("--exact --total")
    == CommandResult { stdout }
}

const sum_model = """
  cause Wages: wages
  cause Fuel: fuel
  cause Rent: rent
  forecast = wages + fuel + rent
  """

test "a total is rounded only after adding" with scenarios {
  old_set = "assumption,2027,2028,2029\nwages,10,10,10\nfuel,5,5,5\nrent,2,2,2\n"
  new_set = "assumption,2027,2028,2029\nwages,10.4,10.4,10.6\nfuel,5.4,5.4,5.4\nrent,2.1,2.1,2.1\n"
  stdout = """
    2027: the forecast rose by 1
      Old forecast  17
        Fuel         0  fuel: 5 to 5.4
        Wages        0  wages: 10 to 10.4
        Rent         0  rent: 2 to 2.1
        (rounding)  +1
      New forecast  18

    2028: the forecast rose by 1
      Old forecast  17
        Fuel         0  fuel: 5 to 5.4
        Wages        0  wages: 10 to 10.4
        Rent         0  rent: 2 to 2.1
        (rounding)  +1
      New forecast  18

    2029: the forecast rose by 1
      Old forecast  17
        Wages       +1  wages: 10 to 10.6
        Fuel         0  fuel: 5 to 5.4
        Rent         0  rent: 2 to 2.1
      New forecast  18

    Total of 3 years, 2027 to 2029: the forecast rose by 3
      Old forecast  51
        Wages       +1
        Fuel        +1
        Rent         0
        (rounding)  +1
      New forecast  54

    """

  expect Files { model: sum_model, old_set, new_set }.run("--total --decimals 0")
    == CommandResult { stdout }
}

test "a total has just the years that both sets cover" with scenarios {
  old_set =
    "assumption,2035,2026,2027,2030\nwages,1300,900,1000,1100\nfuel,50,50,50,50\nrent,20,20,20,20\n"
  new_set =
    "assumption,2027,2030,2035,2036\nwages,990,1080,1270,1400\nfuel,55,55,55,55\nrent,20,20,20,99\n"
  stdout = """
    2026: not compared, because only the old assumptions cover it

    2027: the forecast fell by 5.00
      Old forecast  1,070.00
        Wages         -10.00  wages: 1000 to 990
        Fuel           +5.00  fuel: 50 to 55
        Rent            0.00  unchanged
      New forecast  1,065.00

    2030: the forecast fell by 15.00
      Old forecast  1,170.00
        Wages         -20.00  wages: 1100 to 1080
        Fuel           +5.00  fuel: 50 to 55
        Rent            0.00  unchanged
      New forecast  1,155.00

    2035: the forecast fell by 25.00
      Old forecast  1,370.00
        Wages         -30.00  wages: 1300 to 1270
        Fuel           +5.00  fuel: 50 to 55
        Rent            0.00  unchanged
      New forecast  1,345.00

    2036: not compared, because only the new assumptions cover it

    Total of 3 years, 2027 to 2035: the forecast fell by 45.00
      Old forecast  3,610.00
        Wages         -60.00
        Fuel          +15.00
        Rent            0.00  unchanged
      New forecast  3,565.00

    """

  expect Files { model: sum_model, old_set, new_set }.run("--total") == CommandResult { stdout }
}

test "a total of one year can be too small to print" with scenarios {
  old_set = "assumption,2026,2027\nwages,10,10\nfuel,5,5\nrent,2,2\n"
  new_set = "assumption,2027\nwages,10\nfuel,5.001\nrent,2\n"
  stdout = """
    2026: not compared, because only the old assumptions cover it

    2027: the forecast moved by less than 0.01
      Old forecast  17.00
        Fuel         0.00  fuel: 5 to 5.001
        Rent         0.00  unchanged
        Wages        0.00  unchanged
      New forecast  17.00

    Total of 1 year, 2027: the forecast moved by less than 0.01
      Old forecast  17.00
        Fuel         0.00
        Rent         0.00  unchanged
        Wages        0.00  unchanged
      New forecast  17.00

    """

  expect Files { model: sum_model, old_set, new_set }.run("--total") == CommandResult { stdout }
}

test "revisions that cancel out aren't called unchanged" with scenarios {
  old_set = "assumption,2027,2028\nwages,10,10\nfuel,5,5\nrent,2,2\n"
  new_set = "assumption,2027,2028\nwages,13,10\nfuel,5,2\nrent,6,-2\n"
  stdout = """
    2027: the forecast rose by 7.00
      Old forecast  17.00
        Rent        +4.00  rent: 2 to 6
        Wages       +3.00  wages: 10 to 13
        Fuel         0.00  unchanged
      New forecast  24.00

    2028: the forecast fell by 7.00
      Old forecast  17.00
        Rent        -4.00  rent: 2 to -2
        Fuel        -3.00  fuel: 5 to 2
        Wages        0.00  unchanged
      New forecast  10.00

    Total of 2 years, 2027 to 2028: the forecast didn't move
      Old forecast  34.00
        Fuel        -3.00
        Wages       +3.00
        Rent         0.00
      New forecast  34.00

    """

  expect Files { model: sum_model, old_set, new_set }.run("--total") == CommandResult { stdout }
}

test "a total follows a model that looks back, and the threshold for a flag" with scenarios {
  model = """
    cause Prices: inflation
    cause Caseload: people
    index = previous(index, 1) * (1 + inflation)
    forecast = people * index
    """
  old_set = "assumption,2027,2028,2029\ninflation,0,0,10%\npeople,1000,1000,1000\n"
  new_set = "assumption,2027,2028,2029\ninflation,10%,0,10%\npeople,1000,1000,1200\n"
  stdout = """
    2027: the forecast rose by 100.00
      Old forecast  1,000.00
        Prices       +100.00  inflation: 0 to 10%
        Caseload        0.00  unchanged
      New forecast  1,100.00

    2028: the forecast rose by 100.00
      Old forecast  1,000.00
        Prices       +100.00  inflation: revised earlier, in 2027
        Caseload        0.00  unchanged
      New forecast  1,100.00

    2029: the forecast rose by 352.00
      Old forecast  1,100.00
      * Caseload     +231.00  people: 1000 to 1200
      * Prices       +121.00  inflation: revised earlier, in 2027
      New forecast  1,452.00
      * Caseload depends heavily on the other causes. Its effect ranges between:
          +220.00  if applied first
          +242.00  if applied after Prices
      * Prices depends heavily on the other causes. Its effect ranges between:
          +110.00  if applied first
          +132.00  if applied after Caseload

    Total of 3 years, 2027 to 2029: the forecast rose by 552.00
      Old forecast  3,100.00
      * Prices       +321.00
      * Caseload     +231.00
      New forecast  3,652.00
      * Prices depends heavily on the other causes in 2029.
      * Caseload depends heavily on the other causes in 2029.

    """

  expect Files { model, old_set, new_set }.run("--total --flag-above 5") == CommandResult { stdout }
}

test "a cause whose years offset each other is starred in the total" with scenarios {
  model = "cause Prices: p\ncause Timing: q\nforecast = p * q\n"
  old_set = "assumption,2027,2028\np,10,10\nq,100,100\n"
  new_set = "assumption,2027,2028\np,10,14\nq,45,150\n"
  years = """
    2027: the forecast fell by 550.00
      Old forecast  1,000.00
        Timing       -550.00  q: 100 to 45
        Prices          0.00  unchanged
      New forecast    450.00

    2028: the forecast rose by 1,100.00
      Old forecast  1,000.00
        Timing       +600.00  q: 100 to 150
        Prices       +500.00  p: 10 to 14
      New forecast  2,100.00

    """
  starred = """
    Total of 2 years, 2027 to 2028: the forecast rose by 550.00
      Old forecast  2,000.00
        Prices       +500.00
      * Timing        +50.00
      New forecast  2,550.00
      * Timing may depend heavily on the other causes, since its years offset each other.

    """
  steady = """
    Total of 2 years, 2027 to 2028: the forecast rose by 550.00
      Old forecast  2,000.00
        Prices       +500.00
        Timing        +50.00
      New forecast  2,550.00

    """

  // Timing's effects span 200 in all, which is exactly 400% of its total.
  (options, total) =
    each(("", starred), ("--flag-above 399", starred), ("--flag-above 400", steady))
  expect Files { model, old_set, new_set }.run("--total {options}")
    == CommandResult { stdout: "{years}\n{total}" }
}

test "a total is withheld though the years on both sides are explained" with scenarios {
  model = "cause Funding: budget\ncause Caseload: people\nforecast = budget / people\n"
  old_set = "assumption,2027,2028,2029\nbudget,100,100,100\npeople,10,10,10\n"
  new_set = "assumption,2027,2028,2029\nbudget,120,120,120\npeople,10,0,10\n"
  stdout = """
    2027: the forecast rose by 2.00
      Old forecast  10.00
        Funding     +2.00  budget: 100 to 120
        Caseload     0.00  unchanged
      New forecast  12.00

    2028: withheld, because forecast divides by zero in this mixture
      Caseload  new  people = 0
      Funding   old  budget = 100

    2029: the forecast rose by 2.00
      Old forecast  10.00
        Funding     +2.00  budget: 100 to 120
        Caseload     0.00  unchanged
      New forecast  12.00

    Total of 3 years, 2027 to 2029: withheld, because 2028 is withheld

    """

  expect Files { model, old_set, new_set }.run("--total") == CommandResult { exit_code: 1, stdout }
}

// Returns what --total adds to the report, after checking that it changes nothing else.
fn total_of(budget: Budget, options: Str) -> Text {
  usual = Files.of(budget).run(options)
  run = Files.of(budget).run("{options} --total")
  expect run.exit_code == usual.exit_code and run.stderr == usual.stderr
  run.stdout.strip_prefix("{usual.stdout}\n") else panic("the years were printed differently")
}

test "asking for a total changes nothing that's printed for any year" (
  seed: u64,
  may_look_back: Bool,
  decimals: u8,
  flag_above: u8,
) with scenarios {
  budget = budgets.draw(seed, may_look_back)
  total = total_of(budget, "--decimals {decimals} --flag-above {flag_above}")
  expect total.starts_with("Total of 3 years") and not total.contains("\n\n")
}

test "150 totals agree with the plain version, and between them have every kind of line"
    with scenarios {
  var lines = List<Text>()
  for seed in 0..150 {
    budget = budgets.draw(u64(seed), may_look_back: seed % 2 == 0)
    expected = plain_report.total_lines(budget, flag_above: seed)
    total = total_of(budget, "--exact --flag-above {seed}")
    expect unpadded_lines(total) == expected
    lines.append(expected)
  }

  for words in [
    "rose by",
    "fell by",
    "didn't move",
    "0 unchanged",
    "is withheld",
    "are withheld",
    "in 2028.",
    "in 2027, 2029.",
    "in 2027, 2028, 2029.",
  ] {
    expect lines.any(line => line.contains(words))
  }
}

test "a cause whose total depends heavily on the order is starred in the total" (
  seed: u64,
  flag_above: u8,
) with scenarios {
  budget = each(budgets.draw_offsetting(seed), budgets.draw(seed, may_look_back: true))
  total = total_of(budget, "--flag-above {flag_above}")
  if total.contains("withheld") { return }
  for cause in plain_report.unsteady_in_total(budget, flag_above) {
    expect total.contains("\n  * {cause}  ")
  }
}

test "100 totals whose years offset agree with the plain version, and mix both kinds of note"
    with scenarios {
  var totals = List<Text>()
  for seed in 0..100 {
    budget = budgets.draw_offsetting(u64(seed))
    total = total_of(budget, "--exact --flag-above {seed}")
    expect unpadded_lines(total) == plain_report.total_lines(budget, flag_above: seed)
    totals.push(total)
  }

  // Each kind of note comes before the other in some total.
  around = totals
    .filter(total => total.count("may depend") == 1)
    .map(total => total.cut_text("may depend"))
  expect around.any(((before, _)) => before.contains("depends heavily"))
  expect around.any(((_, after)) => after is some(rest) and rest.contains("depends heavily"))
}

test "a total asks nothing more of Python" with scenarios {
  expect funds_per_place.run("--total").exit_code == 0
  expect Mixtures.average.calls.size == 1
}

test "a report that stops has no total" with scenarios {
  Mixtures.average.answer_next(:malformed)
  expect funds_per_place.run("--total") == CommandResult {
    exit_code: 3,
    stderr: "forecast-moved: stopped at 2027: Python didn't answer\n",
  }
}

test "an assumption that a slip leaves out of the forecast gets a warning" with scenarios {
  model = """
    cause Prices: rent, admin_fee
    cause Caseload: households
    cause Incomes: income
    cause Policy: tenant_share, rent_cap
    covered_rent = min(rent, rent_cap)
    subsidy = max(rent - tenant_share * income, 0)
    forecast = households * 12 * (subsidy + admin_fee) / 1000000
    """
  old_set = """
    assumption,2026,2027,2028
    rent,1150,1200,1240
    admin_fee,80,80,82
    households,49000,50000,51000
    income,1450,1500,1550
    tenant_share,30%,30%,30%
    rent_cap,1300,1300,1300
    """
  new_set = """
    assumption,2027,2028,2029
    rent,1260,1390,1450
    admin_fee,80,85,88
    households,53000,56500,58000
    income,1500,1580,1640
    tenant_share,30%,30%,30%
    rent_cap,1300,1500,1500
    """
  stdout = """
    2026: not compared, because only the old assumptions cover it

    2027: the forecast rose by 68.04
      Old forecast  498.00
        Prices      +37.08  rent: 1200 to 1260
        Caseload    +30.96  households: 50000 to 53000
        Incomes       0.00  unchanged
        Policy        0.00  unchanged
      New forecast  566.04

    2028: the forecast rose by 154.20
      Old forecast  524.48
        Prices      +98.69  rent: 1240 to 1390
                            admin_fee: 82 to 85
        Caseload    +61.31  households: 51000 to 56500
        Incomes      -5.81  income: 1550 to 1580
        Policy        0.00  rent_cap: 1300 to 1500
        (rounding)   +0.01
      New forecast  678.68

    2029: not compared, because only the new assumptions cover it

    """

  stderr = "forecast-moved: the forecast doesn't use rent_cap\n"
  expect Files { model, old_set, new_set }.run() == CommandResult { stdout, stderr }
}

test "the forecast uses what it looks back at, but not what only a side formula does"
    with scenarios {
  model = """
    cause Prices: inflation
    cause Policy: opening, fee
    forecast = previous(fund, opening)
    fund = forecast * (1 + inflation)
    side = fee * 2
    """
  old_set = "assumption,2027,2028\ninflation,2%,2%\nopening,100,100\nfee,5,5\n"
  new_set = "assumption,2027,2028\ninflation,3%,2%\nopening,100,100\nfee,5,5\n"
  stdout = """
    2027: the forecast didn't move
      Old forecast  100.00
        Policy        0.00  unchanged
        Prices        0.00  inflation: 2% to 3%
      New forecast  100.00

    2028: the forecast rose by 1.00
      Old forecast  102.00
        Prices       +1.00  inflation: revised earlier, in 2027
        Policy        0.00  unchanged
      New forecast  103.00

    """

  stderr = "forecast-moved: the forecast doesn't use fee\n"
  expect Files { model, old_set, new_set }.run() == CommandResult { stdout, stderr }
}

test "an assumption is warned about just when no chain of mentions leads to it" (seed: u64)
    with scenarios {
  for step in 0..5 {
    budget = budgets.draw_tangled(seed +% u64(step))
    run = Files.of(budget).run()
    expect run.exit_code <= 1 and run.stderr == plain_report.warnings(budget)
  }
}

test "unused assumptions are named in order, before any year, and only for input that's accepted"
    with scenarios {
  model = "cause A: b, a_2\ncause B: Z, a, used\nforecast = used"
  rows = "b,1\na_2,1\nZ,1\na,1\nused,1\n"
  warnings = ["Z", "a", "a_2", "b"].map(name => "forecast-moved: the forecast doesn't use {name}\n")
  old_set = "assumption,2027\n{rows}"
  expect Files { model, old_set, new_set: "assumption,2028\n{rows}" }.run()
    == refusal("old.csv and new.csv have no year in common")

  Mixtures.average.answer_next(:malformed)
  expect Files { model, old_set, new_set: old_set }.run().stderr
    == warnings.join("") + "forecast-moved: stopped at 2027: Python didn't answer\n"
}

test "a thousands separator in a formula is refused" with scenarios {
  model = "cause Prices: rent\nforecast = min(rent, 1,500)\n"
  old_set = "assumption,2027\nrent,1200\n"
  new_set = "assumption,2027\nrent,1390\n"
  advice = "remove the comma or put a space after it"
  expect Files { model, old_set, new_set }.run()
    == refusal("m.model:2:23: this looks like a thousands separator: {advice}")
}

test "a ruled line in a formula is refused" with scenarios {
  model = """
    cause Benefits: benefits, admin
    cause Fees: fees
    forecast = benefits
        + admin
        ---------  # subtotal
        - fees
    """
  old_set = "assumption,2027\nbenefits,1000\nadmin,50\nfees,100\n"
  new_set = "assumption,2027\nbenefits,1000\nadmin,50\nfees,150\n"
  advice = "remove it or put # before it"
  expect Files { model, old_set, new_set }.run()
    == refusal("m.model:5:5: a line of dashes would be read as minus signs: {advice}")
}

test "other commas and dashes still work" with scenarios {
  model = """
    # ---------- in dollars, such as 1,500
    cause Prices: x1
    cause Fees: fees
    capped = min(x1,500) + max(0,1000) + if(x1<450,1,0) + max(0, 100)
    forecast = capped--2
        -
        fees
    """
  old_set = "assumption,2027\nx1,400\nfees,100\n"
  new_set = "assumption,2027\nx1,600\nfees,150\n"
  stdout = """
    2027: the forecast rose by 49.00
      Old forecast  1,403.00
        Prices        +99.00  x1: 400 to 600
        Fees          -50.00  fees: 100 to 150
      New forecast  1,452.00

    """

  expect Files { model, old_set, new_set }.run() == CommandResult { stdout }
}
