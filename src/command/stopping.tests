// A report that can't be finished, because Python fails or the reader goes away.
import big { Integer }
import sim
import server/scenarios { CommandResult, start_command }
import /src/cause { Cause }
import /src/formula { Formula }
import /src/main { Files, file_names, funds_per_place }
import /src/mixtures { Averages, Mixtures, Past, Undefined }

// Withholds each year before `fatal_year`. Then it panics, as a call to Python does if Python
// raises an exception or its process is lost.
type DyingPython { fatal_year: Int }

DyingPython is Mixtures {
  fn average(
    self,
    _formulas: [Formula],
    year: Int,
    _past: Past,
    _revised: [Cause],
    _unchanged: [Cause],
  ) -> Mixtures.average {
    if year == @fatal_year { panic("Python died") }
    :ok(:undefined(Undefined {
      new_causes: [],
      formula: "forecast",
      year,
      flaw: :division_by_zero,
    }))
  }
}

test "the report stops at a year that has no sound answer from Python" with scenarios {
  one = Integer.from_int(1)
  empty = Averages { denominator: one, old_forecast: one, new_forecast: one, by_cause: Map() }
  Mixtures.average.answer_next(:ok(:averaged(empty)))
  expect funds_per_place.run() == CommandResult {
    exit_code: 3,
    stderr: "forecast-moved: stopped at 2027: Python's figures don't add up, which is a bug\n",
  }

  Mixtures.average.answer_next(:malformed)
  expect funds_per_place.run() == CommandResult {
    exit_code: 3,
    stderr: "forecast-moved: stopped at 2027: Python didn't answer\n",
  }
}

test "whichever year Python dies in, the report stops there and says so" with scenarios {
  sim.allow_panics(1)
  years = [2027, 2028, 2029]
  finished = each(0..years.size)
  with Mixtures = DyingPython { fatal_year: years[finished] } {
    zeros = "assumption,2027,2028,2029\na,0,0,0"
    run = Files { model: "cause A: a\nforecast = 1 / a", old_set: zeros, new_set: zeros }.run()
    expect run.exit_code == 3 and run.stdout.count("withheld") == finished
    expect run.stderr.contains("forecast-moved: stopped at {years[finished]}: ")
  }
}

test "a report that stops has no total" with scenarios {
  Mixtures.average.answer_next(:malformed)
  expect funds_per_place.run("--total") == CommandResult {
    exit_code: 3,
    stderr: "forecast-moved: stopped at 2027: Python didn't answer\n",
  }
}

test "a reader that goes away ends the tool with 141" with scenarios {
  funds_per_place.on_machine(() => {
    process = start_command(file_names)
    process.close_output()
    expect process.wait_for_exit(1m) == 141
  })
}
