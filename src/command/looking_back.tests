// Models that use `previous`.
import random
import server/scenarios { CommandResult }
import /src/budgets { Budget }
import /src/main { Files }
import /src/written_out

fn report_by_year(budget: Budget) -> List<Text> {
  run = Files.of(budget).run("--exact")
  expect run.exit_code <= 1
  run.stdout.split_text("\n\n").map(block => block.trim() + "\n")
}

// A year's words and figures, less the reasons, which all start with x or are "unchanged".
fn without_reasons(report: Str) -> List<Text> {
  report.lines().flat_map(line => {
    words = line.words().map(word => "{word}")
    end = words.find_where(word => word.starts_with("x") or word == "unchanged") else words.size
    copy words[..end]
  })
}

test "a revision compounds into later years" with scenarios {
  model = """
    cause Prices: inflation
    cause Caseload: people
    index = previous(index, 1) * (1 + inflation)
    forecast = people * index
    """
  old_set = "assumption,2027,2028,2029\ninflation,10%,10%,10%\npeople,1000,1000,1000\n"
  new_set =
    "assumption,2030,2029,2028,2027\ninflation,10%,0.1,15%,20%\npeople,1000,1000,1200,1100\n"
  stdout = """
    2027: the forecast rose by 220.00
      Old forecast  1,100.00
        Caseload     +115.00  people: 1000 to 1100
        Prices       +105.00  inflation: 10% to 20%
      New forecast  1,320.00

    2028: the forecast rose by 446.00
      Old forecast  1,210.00
        Caseload     +259.00  people: 1000 to 1200
        Prices       +187.00  inflation: 10% to 15%
                              inflation: revised earlier, in 2027
      New forecast  1,656.00

    2029: the forecast rose by 187.00
      Old forecast  1,331.00
        Prices       +187.00  inflation: revised earlier, in 2027, 2028
        Caseload        0.00  unchanged
      New forecast  1,518.00

    2030: not compared, because only the new assumptions cover it

    """

  expect Files { model, old_set, new_set }.run() == CommandResult { stdout }
}

test "several causes feed one balance" with scenarios {
  model = """
    cause Rates: rate
    cause Policy: deficit
    cause Opening debt: opening
    interest = rate * previous(debt, opening)
    debt = previous(debt, opening) + deficit + interest
    forecast = interest
    """
  old_set = "assumption,2027,2028,2029\nrate,10%,10%,10%\ndeficit,0,0,0\nopening,100,100,100\n"
  new_set = "assumption,2027,2028,2029\nrate,10%,20%,20%\ndeficit,50,0,0\nopening,100,100,100\n"
  stdout = """
    2027: the forecast didn't move
      Old forecast    10
        Opening debt   0  unchanged
        Policy         0  deficit: 0 to 50
        Rates          0  unchanged
      New forecast    10

    2028: the forecast rose by 21
      Old forecast       11
        Rates         +27/2  rate: 10% to 20%
      * Policy        +15/2  deficit: revised earlier, in 2027
        Opening debt      0  unchanged
      New forecast       32
      * Policy depends heavily on the other causes. Its effect ranges between:
           +5  if applied first
          +10  if applied after Rates

    2029: the forecast rose by 263/10
      Old forecast     121/10
        Rates         +351/20  rate: 10% to 20%
                               rate: revised earlier, in 2028
      * Policy          +35/4  deficit: revised earlier, in 2027
        Opening debt        0  unchanged
      New forecast      192/5
      * Policy depends heavily on the other causes. Its effect ranges between:
          +11/2  if applied first
            +12  if applied after Rates

    """

  expect Files { model, old_set, new_set }.run("--exact") == CommandResult { stdout }
}

test "previous can be a name, and FIRST is worked out only in the first year" with scenarios {
  model = """
    cause Claims: claims, fee
    cause Backlog: previous
    forecast = fee * previous(claims, 60 / previous)
    """
  old_set = "assumption,2027,2028,2029\nclaims,10,10,10\nfee,2,2,2\nprevious,6,0,0\n"
  new_set = "assumption,2027,2028,2029\nclaims,15,10,10\nfee,3,3,2\nprevious,6,0,0\n"
  stdout = """
    2027: the forecast rose by 10
      Old forecast   20
        Claims      +10  claims: 10 to 15
                         fee: 2 to 3
        Backlog       0  unchanged
      New forecast   30

    2028: the forecast rose by 25
      Old forecast   20
        Claims      +25  claims: revised earlier, in 2027
                         fee: 2 to 3
        Backlog       0  unchanged
      New forecast   45

    2029: the forecast didn't move
      Old forecast  20
        Backlog      0  unchanged
        Claims       0  claims: revised earlier, in 2027
      New forecast  20

    """

  expect Files { model, old_set, new_set }.run("--decimals 0") == CommandResult { stdout }
}

test "a year's figures are those that come of writing the earlier years out in full" (seed: u64)
    with scenarios {
  budget = budgets.draw(seed, may_look_back: true)
  reports = report_by_year(budget)
  for at, report in reports {
    in_full = report_by_year(written_out.up_to(at, budget))[at]

    // Written out, an earlier year's formulas are this year's own, even if nothing reads them.
    if reports[..=at].any(each => each.contains("withheld")) {
      expect in_full.contains("withheld")
    } else {
      expect without_reasons(report) == without_reasons(in_full)
    }
  }
}

test "revising a later year never changes an earlier year's explanation" (seed: u64)
    with scenarios {
  var budget = budgets.draw(seed, may_look_back: true), rng = random.new(seed)
  before = report_by_year(budget)
  for at in reverse 1..budgets.years.size {
    for edit input in budget.inputs {
      input.old_values[at] = "{rng.between(-1, 2)}"
      input.new_values[at] = "{rng.between(-1, 2)}"
    }

    expect report_by_year(budget)[..at] == before[..at]
  }
}
