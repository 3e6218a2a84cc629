// The table that --total adds. withheld.tests has the totals that are withheld.
import server/scenarios { CommandResult }
import /src/budgets { Budget }
import /src/main { Files, funds_per_place, unpadded_lines }
import /src/mixtures { Mixtures }
import /src/plain_report

const product_model = """
  cause Prices: price
  cause Caseload: people
  cause Policy: share
  forecast = price * people * share
  """

const sum_model = """
  cause Wages: wages
  cause Fuel: fuel
  cause Rent: rent
  forecast = wages + fuel + rent
  """

// Returns what --total adds to the report, after checking that it changes nothing else.
fn total_of(budget: Budget, options: Str) -> Text {
  usual = Files.of(budget).run(options)
  run = Files.of(budget).run("{options} --total")
  expect run.exit_code == usual.exit_code and run.stderr == usual.stderr
  run.stdout.strip_prefix("{usual.stdout}\n") else panic("the years were printed differently")
}

test "a total follows the years" with scenarios {
  old_set = "assumption,2027,2028,2029\nprice,10,10,10\npeople,100,100,100\nshare,50%,50%,50%\n"
  new_set = "assumption,2027,2028,2029\nprice,12,11,10\npeople,100,110,130\nshare,50%,50%,0.5\n"
  stdout = """
    2027: the forecast rose by 100.00
      Old forecast   500.00
        Prices      +100.00  price: 10 to 12
        Caseload       0.00  unchanged
        Policy         0.00  unchanged
      New forecast   600.00

    2028: the forecast rose by 105.00
      Old forecast  500.00
        Caseload    +52.50  people: 100 to 110
        Prices      +52.50  price: 10 to 11
        Policy        0.00  unchanged
      New forecast  605.00

    2029: the forecast rose by 150.00
      Old forecast   500.00
        Caseload    +150.00  people: 100 to 130
        Policy         0.00  unchanged
        Prices         0.00  unchanged
      New forecast   650.00

    Total of 3 years, 2027 to 2029: the forecast rose by 355.00
      Old forecast  1,500.00
        Caseload     +202.50
        Prices       +152.50
        Policy          0.00  unchanged
      New forecast  1,855.00

    """

  expect Files { model: product_model, old_set, new_set }.run("--total") == CommandResult { stdout }
}

test "a total can be printed in fractions" with scenarios {
  old_set = "assumption,2027,2028\nprice,1,1\npeople,1,1\nshare,1,1\n"
  new_set = "assumption,2027,2028\nprice,2/3,6/7\npeople,1,4/5\nshare,1,1\n"
  stdout = """
    2027: the forecast fell by 1/3
      Old forecast     1
        Prices      -1/3  price: 1 to 2/3
        Caseload       0  unchanged
        Policy         0  unchanged
      New forecast   2/3

    2028: the forecast fell by 11/35
      Old forecast       1
        Caseload    -13/70  people: 1 to 4/5
        Prices       -9/70  price: 1 to 6/7
        Policy           0  unchanged
      New forecast   24/35

    Total of 2 years, 2027 to 2028: the forecast fell by 68/105
      Old forecast        2
        Prices      -97/210
        Caseload     -13/70
        Policy            0  unchanged
      New forecast  142/105

    """

  expect Files { model: product_model, old_set, new_set }.run("--exact --total")
    == CommandResult { stdout }
}

test "a total is rounded only after adding" with scenarios {
  old_set = "assumption,2027,2028,2029\nwages,10,10,10\nfuel,5,5,5\nrent,2,2,2\n"
  new_set = "assumption,2027,2028,2029\nwages,10.4,10.4,10.6\nfuel,5.4,5.4,5.4\nrent,2.1,2.1,2.1\n"
  stdout = """
    2027: the forecast rose by 1
      Old forecast  17
        Fuel         0  fuel: 5 to 5.4
        Wages        0  wages: 10 to 10.4
        Rent         0  rent: 2 to 2.1
        (rounding)  +1
      New forecast  18

    2028: the forecast rose by 1
      Old forecast  17
        Fuel         0  fuel: 5 to 5.4
        Wages        0  wages: 10 to 10.4
        Rent         0  rent: 2 to 2.1
        (rounding)  +1
      New forecast  18

    2029: the forecast rose by 1
      Old forecast  17
        Wages       +1  wages: 10 to 10.6
        Fuel         0  fuel: 5 to 5.4
        Rent         0  rent: 2 to 2.1
      New forecast  18

    Total of 3 years, 2027 to 2029: the forecast rose by 3
      Old forecast  51
        Wages       +1
        Fuel        +1
        Rent         0
        (rounding)  +1
      New forecast  54

    """

  expect Files { model: sum_model, old_set, new_set }.run("--total --decimals 0")
    == CommandResult { stdout }
}

test "a total has just the years that both sets cover" with scenarios {
  old_set =
    "assumption,2035,2026,2027,2030\nwages,1300,900,1000,1100\nfuel,50,50,50,50\nrent,20,20,20,20\n"
  new_set =
    "assumption,2027,2030,2035,2036\nwages,990,1080,1270,1400\nfuel,55,55,55,55\nrent,20,20,20,99\n"
  stdout = """
    2026: not compared, because only the old assumptions cover it

    2027: the forecast fell by 5.00
      Old forecast  1,070.00
        Wages         -10.00  wages: 1000 to 990
        Fuel           +5.00  fuel: 50 to 55
        Rent            0.00  unchanged
      New forecast  1,065.00

    2030: the forecast fell by 15.00
      Old forecast  1,170.00
        Wages         -20.00  wages: 1100 to 1080
        Fuel           +5.00  fuel: 50 to 55
        Rent            0.00  unchanged
      New forecast  1,155.00

    2035: the forecast fell by 25.00
      Old forecast  1,370.00
        Wages         -30.00  wages: 1300 to 1270
        Fuel           +5.00  fuel: 50 to 55
        Rent            0.00  unchanged
      New forecast  1,345.00

    2036: not compared, because only the new assumptions cover it

    Total of 3 years, 2027 to 2035: the forecast fell by 45.00
      Old forecast  3,610.00
        Wages         -60.00
        Fuel          +15.00
        Rent            0.00  unchanged
      New forecast  3,565.00

    """

  expect Files { model: sum_model, old_set, new_set }.run("--total") == CommandResult { stdout }
}

test "a total of one year can be too small to print" with scenarios {
  old_set = "assumption,2026,2027\nwages,10,10\nfuel,5,5\nrent,2,2\n"
  new_set = "assumption,2027\nwages,10\nfuel,5.001\nrent,2\n"
  stdout = """
    2026: not compared, because only the old assumptions cover it

    2027: the forecast moved by less than 0.01
      Old forecast  17.00
        Fuel         0.00  fuel: 5 to 5.001
        Rent         0.00  unchanged
        Wages        0.00  unchanged
      New forecast  17.00

    Total of 1 year, 2027: the forecast moved by less than 0.01
      Old forecast  17.00
        Fuel         0.00
        Rent         0.00  unchanged
        Wages        0.00  unchanged
      New forecast  17.00

    """

  expect Files { model: sum_model, old_set, new_set }.run("--total") == CommandResult { stdout }
}

test "revisions that cancel out aren't called unchanged" with scenarios {
  old_set = "assumption,2027,2028\nwages,10,10\nfuel,5,5\nrent,2,2\n"
  new_set = "assumption,2027,2028\nwages,13,10\nfuel,5,2\nrent,6,-2\n"
  stdout = """
    2027: the forecast rose by 7.00
      Old forecast  17.00
        Rent        +4.00  rent: 2 to 6
        Wages       +3.00  wages: 10 to 13
        Fuel         0.00  unchanged
      New forecast  24.00

    2028: the forecast fell by 7.00
      Old forecast  17.00
        Rent        -4.00  rent: 2 to -2
        Fuel        -3.00  fuel: 5 to 2
        Wages        0.00  unchanged
      New forecast  10.00

    Total of 2 years, 2027 to 2028: the forecast didn't move
      Old forecast  34.00
        Fuel        -3.00
        Wages       +3.00
        Rent         0.00
      New forecast  34.00

    """

  expect Files { model: sum_model, old_set, new_set }.run("--total") == CommandResult { stdout }
}

test "a total's notes list the years in which each cause is starred" with scenarios {
  old_set = "assumption,2027,2028,2029\nprice,10,10,10\npeople,100,100,100\nshare,1,1,1\n"
  new_set = "assumption,2027,2028,2029\nprice,11,11,20\npeople,105,200,300\nshare,1,1,1\n"
  stdout = """
    2027: the forecast rose by 155.00
      Old forecast  1,000.00
        Prices       +102.50  price: 10 to 11
        Caseload      +52.50  people: 100 to 105
        Policy          0.00  unchanged
      New forecast  1,155.00

    2028: the forecast rose by 1,200.00
      Old forecast   1,000.00
        Caseload    +1,050.00  people: 100 to 200
      * Prices        +150.00  price: 10 to 11
        Policy           0.00  unchanged
      New forecast   2,200.00
      * Prices depends heavily on the other causes. Its effect ranges between:
          +100.00  if applied first
          +200.00  if applied after Caseload

    2029: the forecast rose by 5,000.00
      Old forecast   1,000.00
      * Caseload    +3,000.00  people: 100 to 300
      * Prices      +2,000.00  price: 10 to 20
        Policy           0.00  unchanged
      New forecast   6,000.00
      * Caseload depends heavily on the other causes. Its effect ranges between:
          +2,000.00  if applied first
          +4,000.00  if applied after Prices
      * Prices depends heavily on the other causes. Its effect ranges between:
          +1,000.00  if applied first
          +3,000.00  if applied after Caseload

    Total of 3 years, 2027 to 2029: the forecast rose by 6,355.00
      Old forecast   3,000.00
      * Caseload    +4,102.50
      * Prices      +2,252.50
        Policy           0.00  unchanged
      New forecast   9,355.00
      * Caseload depends heavily on the other causes in 2029.
      * Prices depends heavily on the other causes in 2028, 2029.

    """

  expect Files { model: product_model, old_set, new_set }.run("--total") == CommandResult { stdout }
}

test "a total follows a model that looks back, and the threshold for a flag" with scenarios {
  model = """
    cause Prices: inflation
    cause Caseload: people
    index = previous(index, 1) * (1 + inflation)
    forecast = people * index
    """
  old_set = "assumption,2027,2028,2029\ninflation,0,0,10%\npeople,1000,1000,1000\n"
  new_set = "assumption,2027,2028,2029\ninflation,10%,0,10%\npeople,1000,1000,1200\n"
  stdout = """
    2027: the forecast rose by 100.00
      Old forecast  1,000.00
        Prices       +100.00  inflation: 0 to 10%
        Caseload        0.00  unchanged
      New forecast  1,100.00

    2028: the forecast rose by 100.00
      Old forecast  1,000.00
        Prices       +100.00  inflation: revised earlier, in 2027
        Caseload        0.00  unchanged
      New forecast  1,100.00

    2029: the forecast rose by 352.00
      Old forecast  1,100.00
      * Caseload     +231.00  people: 1000 to 1200
      * Prices       +121.00  inflation: revised earlier, in 2027
      New forecast  1,452.00
      * Caseload depends heavily on the other causes. Its effect ranges between:
          +220.00  if applied first
          +242.00  if applied after Prices
      * Prices depends heavily on the other causes. Its effect ranges between:
          +110.00  if applied first
          +132.00  if applied after Caseload

    Total of 3 years, 2027 to 2029: the forecast rose by 552.00
      Old forecast  3,100.00
      * Prices       +321.00
      * Caseload     +231.00
      New forecast  3,652.00
      * Prices depends heavily on the other causes in 2029.
      * Caseload depends heavily on the other causes in 2029.

    """

  expect Files { model, old_set, new_set }.run("--total --flag-above 5") == CommandResult { stdout }
}

test "a cause whose years offset each other is starred in the total" with scenarios {
  model = "cause Prices: p\ncause Timing: q\nforecast = p * q\n"
  old_set = "assumption,2027,2028\np,10,10\nq,100,100\n"
  new_set = "assumption,2027,2028\np,10,14\nq,45,150\n"
  years = """
    2027: the forecast fell by 550.00
      Old forecast  1,000.00
        Timing       -550.00  q: 100 to 45
        Prices          0.00  unchanged
      New forecast    450.00

    2028: the forecast rose by 1,100.00
      Old forecast  1,000.00
        Timing       +600.00  q: 100 to 150
        Prices       +500.00  p: 10 to 14
      New forecast  2,100.00

    """
  starred = """
    Total of 2 years, 2027 to 2028: the forecast rose by 550.00
      Old forecast  2,000.00
        Prices       +500.00
      * Timing        +50.00
      New forecast  2,550.00
      * Timing may depend heavily on the other causes, since its years offset each other.

    """
  steady = """
    Total of 2 years, 2027 to 2028: the forecast rose by 550.00
      Old forecast  2,000.00
        Prices       +500.00
        Timing        +50.00
      New forecast  2,550.00

    """

  // Timing's effects span 200 in all, which is exactly 400% of its total.
  (options, total) =
    each(("", starred), ("--flag-above 399", starred), ("--flag-above 400", steady))
  expect Files { model, old_set, new_set }.run("--total {options}")
    == CommandResult { stdout: "{years}\n{total}" }
}

test "a cause whose total depends heavily on the order is starred in the total" (
  seed: u64,
  flag_above: u8,
) with scenarios {
  budget = each(budgets.draw_offsetting(seed), budgets.draw(seed, may_look_back: true))
  total = total_of(budget, "--flag-above {flag_above}")
  if total.contains("withheld") { return }
  for cause in plain_report.unsteady_in_total(budget, flag_above) {
    expect total.contains("\n  * {cause}  ")
  }
}

test "asking for a total changes nothing that's printed for any year" (
  seed: u64,
  may_look_back: Bool,
  decimals: u8,
  flag_above: u8,
) with scenarios {
  budget = budgets.draw(seed, may_look_back)
  total = total_of(budget, "--decimals {decimals} --flag-above {flag_above}")
  expect total.starts_with("Total of 3 years") and not total.contains("\n\n")
}

test "a total asks nothing more of Python" with scenarios {
  expect funds_per_place.run("--total").exit_code == 0
  expect Mixtures.average.calls.size == 1
}

test "150 totals agree with the plain version, and between them have every kind of line"
    with scenarios {
  var lines = List<Text>()
  for seed in 0..150 {
    budget = budgets.draw(u64(seed), may_look_back: seed % 2 == 0)
    expected = plain_report.total_lines(budget, flag_above: seed)
    total = total_of(budget, "--exact --flag-above {seed}")
    expect unpadded_lines(total) == expected
    lines.append(expected)
  }

  for words in [
    "rose by",
    "fell by",
    "didn't move",
    "0 unchanged",
    "is withheld",
    "are withheld",
    "in 2028.",
    "in 2027, 2029.",
    "in 2027, 2028, 2029.",
  ] {
    expect lines.any(line => line.contains(words))
  }
}

test "100 totals whose years offset agree with the plain version, and mix both kinds of note"
    with scenarios {
  var totals = List<Text>()
  for seed in 0..100 {
    budget = budgets.draw_offsetting(u64(seed))
    total = total_of(budget, "--exact --flag-above {seed}")
    expect unpadded_lines(total) == plain_report.total_lines(budget, flag_above: seed)
    totals.push(total)
  }

  // Each kind of note comes before the other in some total.
  around = totals
    .filter(total => total.count("may depend") == 1)
    .map(total => total.cut_text("may depend"))
  expect around.any(((before, _)) => before.contains("depends heavily"))
  expect around.any(((_, after)) => after is some(rest) and rest.contains("depends heavily"))
}
