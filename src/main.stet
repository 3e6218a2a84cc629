// forecast-moved MODEL OLD NEW
//
// Reads the three files, and prints each year's explanation as soon as it's worked out, and then
// their total if it's asked for.
import cli
import io
import system
import ./explanation { Finding }
import ./failure { Exit, Failure }
import ./inputs { Inputs }
import ./options { Options }
import ./report
import ./total { Summary, Total }
import ./warnings { SlowYearTimer, warn_of_unused_assumptions }
import ./year_report { YearReport, work_out }

fn print(text: Str) {
  io.with_stdout(add => add(text)) catch e {
    fail Failure { exit: :incomplete, message: "the output is incomplete: {e}" }
  }
}

fn print_year(year: Int, inputs: Inputs, options: Options, edit timer: SlowYearTimer) -> Finding {
  // The year's report is printed, and nothing else is. The total is given the same finding.
  claim print.calls.size <= 1
  claim if succeeds {
    any work_out(reported_year, _, _) returned done {
      reported_year == year and print(done.text) returned _ and done.finding == result
    }
  }

  YearReport { finding, text } = timer.watch(year, () => work_out(year, inputs, options))

  // Waiting for a reader, such as a pager, is no part of working the year out.
  print(text)
  finding
}

// Each of the years has a summary, or else is withheld.
fn print_total(years: [Int], summaries: [Summary], withheld_years: [Int], options: Options) {
  // No figures are reported if a year is withheld. Otherwise they're these years' total, in the
  // notation that the user asked for.
  claim before report.totaled(exact, notation) {
    withheld_years.is_empty()
      and exact == Total.of(summaries, options.flag_above)
      and if options.exact {
        notation is :fractions(_) and notation.scale() == exact.figures.denominator.number
      } else {
        notation == :decimals(options.decimals)
      }
  }

  claim print.calls.size <= 1
  claim if succeeds and withheld_years.is_empty() {
    last report.totaled returned text and print(text) returned _
  }

  if withheld_years.is_empty() {
    exact = Total.of(summaries, options.flag_above)
    print(report.totaled(exact, options.notation(exact.figures.denominator)))
  } else {
    print(report.total_withheld(years, withheld_years))
  }
}

fn run(options: Options) -> Exit {
  inputs = Inputs.from_files(options)
  warn_of_unused_assumptions(inputs.model)

  var summaries = List<Summary>(), withheld_years = List<Int>(), timer = SlowYearTimer()
  for index, year in inputs.years() {
    if index > 0 { print("\n") }
    if not inputs.can_compare(year) {
      print(report.not_compared(year, is_in_old_set: inputs.old_set.covers(year)))
      continue
    }

    finding = print_year(year, inputs, options, edit timer)
    match finding {
      :explained(exact) => if options.total {
        summaries.push(Summary.of(year, exact, options.flag_above))
      }
      :withheld(_) => withheld_years.push(year)
    }
  }

  if options.total {
    print("\n")
    shared_years = inputs.years().filter(year => inputs.can_compare(year))
    print_total(shared_years, summaries, withheld_years, options)
  }

  if withheld_years.is_empty() { :explained } else { :withheld }
}

fn main() -> u8 {
  options = cli.read<Options>("forecast-moved") catch e { return cli.report(e) }
  exit = run(options) catch failure {
    return io.report(failure.exit.code, "forecast-moved: {system.unquoted_line(failure.message)}")
  }

  exit.code
}
