// forecast-moved MODEL OLD NEW
//
// Reads the three files, and prints each year's explanation as soon as it's worked out, and then
// their total if it's asked for.
import cli
import io
import system
import ./explanation { Finding }
import ./failure { Exit, Failure }
import ./inputs { Inputs }
import ./options { Options }
import ./report
import ./total { Summary, Total }
import ./warnings { SlowYearTimer, warn_of_unused_assumptions }
import ./year_report { YearReport, work_out }

fn print(text: Str) {
  io.with_stdout(add => add(text)) catch e {
    fail Failure { exit: :incomplete, message: "the output is incomplete: {e}" }
  }
}

fn print_year(year: Int, inputs: Inputs, options: Options, edit timer: SlowYearTimer) -> Finding {
  // The year's report is printed, and nothing else is. The total is given the same finding.
  claim print.calls.size <= 1
  claim if succeeds {
    any work_out(reported_year, _, _) returned done {
      reported_year == year and print(done.text) returned _ and done.finding == result
    }
  }

  YearReport { finding, text } = timer.watch(year, () => work_out(year, inputs, options))

  // Waiting for a reader, such as a pager, is no part of working the year out.
  print(text)
  finding
}

// How a year that both sets cover came out, as far as the total needs to know.
type Outcome = explained(Summary) | withheld(year: Int)

fn Outcome.of(year: Int, finding: Finding, flag_above: Size) -> Outcome {
  match finding {
    :explained(exact) => :explained(Summary.of(year, exact, flag_above))
    :withheld(_) => :withheld(year)
  }
}

fn Outcome.year(self) -> Int {
  match self {
    :explained(summary) => summary.year
    :withheld(year) => year
  }
}

fn Outcome.summary(self) -> Summary? {
  if self is :explained(summary) { summary } else { none }
}

fn print_total(outcomes: [Outcome], options: Options) {
  spec is_all_explained = every each in outcomes { each is :explained(_) }

  // No figures are reported if a year is withheld. Otherwise they're these years' total, in the
  // notation that the user asked for.
  claim before report.totaled(exact, notation) {
    is_all_explained
      and exact == Total.of(outcomes.filter_map(each => each.summary()), options.flag_above)
      and if options.exact {
        notation is :fractions(_) and notation.scale() == exact.figures.denominator.number
      } else {
        notation == :decimals(options.decimals)
      }
  }

  claim print.calls.size <= 1
  claim if succeeds and is_all_explained {
    last report.totaled returned text and print(text) returned _
  }

  withheld_years = outcomes.filter(each => each is :withheld(_)).map(each => each.year())
  if withheld_years.is_empty() {
    exact = Total.of(outcomes.filter_map(each => each.summary()), options.flag_above)
    print(report.totaled(exact, options.notation(exact.figures.denominator)))
  } else {
    print(report.total_withheld(outcomes.map(each => each.year()), withheld_years))
  }
}

fn run(options: Options) -> Exit {
  inputs = Inputs.from_files(options)
  warn_of_unused_assumptions(inputs.model)

  var exit = Exit.explained, outcomes = List<Outcome>(), timer = SlowYearTimer()
  for index, year in inputs.years() {
    if index > 0 { print("\n") }
    if not inputs.can_compare(year) {
      print(report.not_compared(year, is_in_old_set: inputs.old_set.covers(year)))
      continue
    }

    finding = print_year(year, inputs, options, edit timer)
    if finding is :withheld(_) { exit = :withheld }
    if options.total { outcomes.push(Outcome.of(year, finding, options.flag_above)) }
  }

  if options.total {
    print("\n")
    print_total(outcomes, options)
  }

  exit
}

fn main() -> u8 {
  options = cli.read<Options>("forecast-moved") catch e { return cli.report(e) }
  exit = run(options) catch failure {
    return io.report(failure.exit.code, "forecast-moved: {system.unquoted_line(failure.message)}")
  }

  exit.code
}
