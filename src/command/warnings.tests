// The warnings about unused assumptions, many causes and a slow year.
import sim
import tasks
import server/scenarios { CommandResult, start_command }
import /src/budgets
import /src/cause { Cause }
import /src/formula { Formula }
import /src/main { Files, file_names, funds_per_place, refusal }
import /src/mixtures { Mixtures, Past }
import /src/plain_report

// Takes this long over each year from 2027, and then passes the question on.
type SlowPython { delays: List<Duration> }

SlowPython is Mixtures {
  fn average(
    self,
    formulas: [Formula],
    year: Int,
    past: Past,
    revised: [Cause],
    unchanged: [Cause],
  ) -> Mixtures.average {
    _ = tasks.sleep(@delays[year - 2027])
    Mixtures.average(formulas, year, past, revised, unchanged)
  }
}

table Pace | delay: Duration {
  quick    | 0s
  nearly   | 4s
  slow     | 6s
  slowest  | 20s
}

fn slow_warning(year: Int) -> Text {
  "forecast-moved: {year} is slow to work out exactly, and the run may take very long; see README.md\n"
}

test "an assumption that a slip leaves out of the forecast gets a warning" with scenarios {
  model = """
    cause Prices: rent, admin_fee
    cause Caseload: households
    cause Incomes: income
    cause Policy: tenant_share, rent_cap
    covered_rent = min(rent, rent_cap)
    subsidy = max(rent - tenant_share * income, 0)
    forecast = households * 12 * (subsidy + admin_fee) / 1000000
    """
  old_set = """
    assumption,2026,2027,2028
    rent,1150,1200,1240
    admin_fee,80,80,82
    households,49000,50000,51000
    income,1450,1500,1550
    tenant_share,30%,30%,30%
    rent_cap,1300,1300,1300
    """
  new_set = """
    assumption,2027,2028,2029
    rent,1260,1390,1450
    admin_fee,80,85,88
    households,53000,56500,58000
    income,1500,1580,1640
    tenant_share,30%,30%,30%
    rent_cap,1300,1500,1500
    """
  stdout = """
    2026: not compared, because only the old assumptions cover it

    2027: the forecast rose by 68.04
      Old forecast  498.00
        Prices      +37.08  rent: 1200 to 1260
        Caseload    +30.96  households: 50000 to 53000
        Incomes       0.00  unchanged
        Policy        0.00  unchanged
      New forecast  566.04

    2028: the forecast rose by 154.20
      Old forecast  524.48
        Prices      +98.69  rent: 1240 to 1390
                            admin_fee: 82 to 85
        Caseload    +61.31  households: 51000 to 56500
        Incomes      -5.81  income: 1550 to 1580
        Policy        0.00  rent_cap: 1300 to 1500
        (rounding)   +0.01
      New forecast  678.68

    2029: not compared, because only the new assumptions cover it

    """

  stderr = "forecast-moved: the forecast doesn't use rent_cap\n"
  expect Files { model, old_set, new_set }.run() == CommandResult { stdout, stderr }
}

test "the forecast uses what it looks back at, but not what only a side formula does"
    with scenarios {
  model = """
    cause Prices: inflation
    cause Policy: opening, fee
    forecast = previous(fund, opening)
    fund = forecast * (1 + inflation)
    side = fee * 2
    """
  old_set = "assumption,2027,2028\ninflation,2%,2%\nopening,100,100\nfee,5,5\n"
  new_set = "assumption,2027,2028\ninflation,3%,2%\nopening,100,100\nfee,5,5\n"
  stdout = """
    2027: the forecast didn't move
      Old forecast  100.00
        Policy        0.00  unchanged
        Prices        0.00  inflation: 2% to 3%
      New forecast  100.00

    2028: the forecast rose by 1.00
      Old forecast  102.00
        Prices       +1.00  inflation: revised earlier, in 2027
        Policy        0.00  unchanged
      New forecast  103.00

    """

  stderr = "forecast-moved: the forecast doesn't use fee\n"
  expect Files { model, old_set, new_set }.run() == CommandResult { stdout, stderr }
}

test "an assumption is warned about just when no chain of mentions leads to it" (seed: u64)
    with scenarios {
  for step in 0..5 {
    budget = budgets.draw_tangled(seed +% u64(step))
    run = Files.of(budget).run()
    expect run.exit_code <= 1 and run.stderr == plain_report.warnings(budget)
  }
}

test "unused assumptions are named in order, before any year, and only for input that's accepted"
    with scenarios {
  model = "cause A: b, a_2\ncause B: Z, a, used\nforecast = used"
  rows = "b,1\na_2,1\nZ,1\na,1\nused,1\n"
  warnings = ["Z", "a", "a_2", "b"].map(name => "forecast-moved: the forecast doesn't use {name}\n")
  old_set = "assumption,2027\n{rows}"
  expect Files { model, old_set, new_set: "assumption,2028\n{rows}" }.run()
    == refusal("old.csv and new.csv have no year in common")

  Mixtures.average.answer_next(:malformed)
  expect Files { model, old_set, new_set: old_set }.run().stderr
    == warnings.join("") + "forecast-moved: stopped at 2027: Python didn't answer\n"
}

test "many revised causes get a warning, and are still tried" with scenarios {
  numbers = List.filled_by(40, at => at)
  causes = numbers.map(n => "cause C{n}: x{n}\n").join("")
  model = causes + "forecast = 1 / ({numbers.map(n => "x{n}").join(" + ")})"
  old_set = "assumption,2027\n" + numbers.map(n => "x{n},0\n").join("")
  new_set = "assumption,2027\n" + numbers.map(n => "x{n},1\n").join("")
  run = Files { model, old_set, new_set }.run()
  expect run.exit_code == 1 and run.stdout.starts_with("2027: withheld")
  expect run.stderr
    == "forecast-moved: 2027 has 40 revised causes, so its 2^40 mixtures may take a long time\n"
}

test "the first year to take five seconds gets the only warning, and nothing else changes" (
  seed: u64,
  paces: [Pace; 3],
) with scenarios {
  budget = budgets.draw(seed, may_look_back: true)
  var expected = CommandResult {}
  expected = Files.of(budget).run("--total")
  if paces.find_where(pace => pace.delay >= 5s) is some(at) {
    expected.stderr.add(slow_warning(2027 + at))
  }

  with Mixtures = SlowPython { delays: paces.map(pace => pace.delay) } {
    expect Files.of(budget).run("--total") == expected
  }
}

test "a slow year is warned about at five seconds, while it's still being worked out"
    with scenarios {
  sim.set_max_delay(0ms)
  with Mixtures = SlowPython { delays: [1h] } {
    funds_per_place.on_machine(() => {
      process = start_command(file_names)
      expect process.wait_for_exit(4900ms) is none and process.stderr() == ""
      expect process.wait_for_exit(200ms) is none and process.stderr() == slow_warning(2027)
      expect process.wait_for_exit(2h) == 0 and process.stderr() == slow_warning(2027)
      expect process.stdout().starts_with("2027: the forecast rose by 15.00")
    })
  }
}
