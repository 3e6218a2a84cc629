// A year's explanation, and the rules that its figures keep.
import random
import server/scenarios { CommandResult }
import /src/budgets { Budget, Definition, Input }
import /src/main { Files, funds_per_place }

// Values this small often tie, stay the same, or make a divisor zero.
type Small = Int where -2 <= it <= 3

fn set_of_four(values: [Small; 4]) -> Text {
  [a, b, c, d] = values
  "assumption,2027\na,{a}\nb,{b}\nc,{c}\nd,{d}\n"
}

// Runs the command with the causes in this order.
fn run_in_order(order: [Int], old_values: [Small; 4], new_values: [Small; 4]) -> CommandResult {
  causes = ["cause X: a\n", "cause Y: b, c\n", "cause Z: d\n"]
  model = order.map(at => causes[at]).join("") + "forecast = a * d / 3 + 7 / (a + b + c * d + 4)"
  files = Files { model, old_set: set_of_four(old_values), new_set: set_of_four(new_values) }
  files.run("--decimals 0")
}

test "a year is explained" with scenarios {
  stdout = """
    2027: the forecast rose by 15.0
      Old forecast  25.0
        Places      +9.2  open: 5 to 4
        Funding     +5.8  funds: 100 to 120
      New forecast  40.0

    """

  expect funds_per_place.run("--decimals 1") == CommandResult { stdout }
}

test "a half rounds away from zero, and what's left over has its own line" with scenarios {
  model = "cause Wages: wages\ncause Fuel: fuel\nforecast = wages + fuel\n"
  old_set = "assumption,2027\nwages,10\nfuel,5.4\n"
  new_set = "assumption,2027\nwages,12.6\nfuel,4.9\n"
  stdout = """
    2027: the forecast rose by 3
      Old forecast  15
        Wages       +3  wages: 10 to 12.6
        Fuel        -1  fuel: 5.4 to 4.9
        (rounding)  +1
      New forecast  18

    """

  expect Files { model, old_set, new_set }.run("--decimals 0") == CommandResult { stdout }
}

test "--exact prints fractions" with scenarios {
  stdout = """
    2027: the forecast rose by 15
      Old forecast     25
        Places      +55/6  open: 5 to 4
        Funding     +35/6  funds: 100 to 120
      New forecast     40

    """

  expect funds_per_place.run("--exact") == CommandResult { stdout }
}

test "powers and percentages are read as in algebra, and --exact overrides --decimals"
    with scenarios {
  model = "cause Policy: a\ncause Fees: fee\nforecast = -a^2 + 2^a^2 + 0^0 + 100 * fee\n"
  old_set = "assumption,2027\na,2\nfee,0\n"
  new_set = "assumption,2027\na,3\nfee,1/3%\n"
  stdout = """
    2027: the forecast rose by 1474/3
      Old forecast      13
        Policy        +491  a: 2 to 3
        Fees          +1/3  fee: 0 to 1/3%
      New forecast  1513/3

    """

  expect Files { model, old_set, new_set }.run("--decimals 4 --exact") == CommandResult { stdout }
}

test "the threshold for a flag can be moved" with scenarios {
  // Funding's effect is 5 or 20/3, which is a span of 2/7 of their average.
  expect funds_per_place.run("--flag-above 28").stdout.contains("* Funding depends heavily")
  expect not funds_per_place.run("--flag-above 29").stdout.contains("*")
}

test "a note quotes a name that has `and` in it" with scenarios {
  model = "cause Pay and perks: pay\ncause Hiring: staff\nforecast = pay * staff\n"
  old_set = "assumption,2027\npay,10\nstaff,100\n"
  new_set = "assumption,2027\npay,20\nstaff,110\n"
  stdout = """
    2027: the forecast rose by 1,200.00
      Old forecast      1,000.00
        Pay and perks  +1,050.00  pay: 10 to 20
      * Hiring           +150.00  staff: 100 to 110
      New forecast      2,200.00
      * Hiring depends heavily on the other causes. Its effect ranges between:
          +100.00  if applied first
          +200.00  if applied after "Pay and perks"

    """

  expect Files { model, old_set, new_set }.run() == CommandResult { stdout }
}

test "reordering the causes changes nothing" (old_values: [Small; 4], new_values: [Small; 4])
    with scenarios {
  first = run_in_order([0, 1, 2], old_values, new_values)
  expect first.exit_code <= 1
  for order in [[0, 2, 1], [1, 0, 2], [1, 2, 0], [2, 0, 1], [2, 1, 0]] {
    expect run_in_order(order, old_values, new_values) == first
  }
}

test "reordering the causes of any budget changes nothing" (seed: u64, may_look_back: Bool)
    with scenarios {
  var budget = budgets.draw(seed, may_look_back), rng = random.new(seed)
  options = each("--decimals 1", "--decimals 1 --total")
  first = Files.of(budget).run(options)
  expect first.exit_code <= 1
  for _ in 0..3 {
    rng.shuffle(edit budget.causes)
    expect Files.of(budget).run(options) == first
  }
}

test "a year is withheld if any mixture is undefined, and otherwise its printed column adds up" (
  old_values: [Small; 4],
  new_values: [Small; 4],
) with scenarios {
  sets = [old_values, new_values]
  is_undefined = sets.any(x => sets.any(y => sets.any(z => x[0] + y[1] + y[2] * z[3] + 4 == 0)))
  run = run_in_order([0, 1, 2], old_values, new_values)
  expect run.exit_code == if is_undefined { 1 } else { 0 }
  if is_undefined { return }

  var total = 0
  for line in run.stdout.lines()[1..] {
    if line.starts_with("     ") { continue }  // It only lists another revised assumption.
    figure = line.words().filter_map(word => word.to_int()).first() else panic("it has no figure")
    if line.starts_with("  New forecast") {
      expect figure == total
      return
    }

    total += figure
  }

  panic("there's no new forecast")
}

test "an unchanged assumption counts for no more than a constant, whichever cause it's in" (
  seed: u64,
  may_look_back: Bool,
) with scenarios {
  // Each formula is multiplied by k, which stays at 3/2.
  var budget = budgets.draw(seed, may_look_back)
  for edit formula in budget.formulas {
    formula.expression = :infix(:name("k"), "*", formula.expression)
  }

  constant = Definition { name: "k", expression: :number("1.5") }
  expected = Files.of(Budget { ..budget, formulas: [constant] + budget.formulas }).run("--exact")
  expect expected.exit_code <= 1
  for cause in budget.causes {
    input = Input {
      name: "k",
      cause,
      old_values: ["1.5", "3/2", "1.5"],
      new_values: ["1.50", "150%", "1.5"],
    }

    run = Files.of(Budget { ..budget, inputs: budget.inputs + [input] }).run("--exact")
    expect run.exit_code == expected.exit_code

    // Only a withheld year's mixture mentions it.
    expect run.stdout.lines().filter(line => not line.contains(" k = ")) == expected.stdout.lines()
  }
}
