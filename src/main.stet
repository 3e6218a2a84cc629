// forecast-moved MODEL OLD NEW
//
// Reads the three files, and prints each year's explanation as soon as it's worked out, and then
// their total if it's asked for.
import cli
import io
import system
import tasks
import ./assumptions
import ./cause { Cause }
import ./explanation { Finding }
import ./failure { Exit, Failure, stopped_at }
import ./formula { Formula }
import ./inputs { Inputs }
import ./mixtures { Past }
import ./options { Options }
import ./product { Product }
import ./report
import ./total { Summary, Total }

fn print(text: Str) {
  io.with_stdout(add => add(text)) catch e {
    fail Failure { exit: :incomplete, message: "the output is incomplete: {e}" }
  }
}

fn warn(message: Str) { io.print_error("forecast-moved: {message}") }

// Each revised cause at least doubles the work, and from about here even a short formula takes more
// than a few seconds a year.
const many_causes = 16

fn warn_if_many_causes(year: Int, causes: [Cause]) {
  count = causes.count(cause => cause.is_revised())
  if count >= many_causes {
    warn("{year} has {count} revised causes, so its 2^{count} mixtures may take a long time")
  }
}

const slow_year = 5s

// Runs a year's work, and warns as soon as it has been slow. The work has to wait or yield, or the
// warning would be held up until it ends.
fn warn_if_slow<R, E>(year: Int, edit has_warned: Bool, work: fn() -> R fails E) -> R {
  if has_warned { return work() }

  (answer, was_slow) = tasks.all(
    () => {
      done = work()
      tasks.cancel_siblings()
      done
    },
    () => {
      if tasks.sleep(slow_year) is not :woke { return false }
      warn("{year} is slow to work out exactly, and the run may take very long; see README.md")
      true
    },
  )

  has_warned = was_slow
  answer
}

data YearReport { finding: Finding, text: Text }

fn report_year(
  formulas: [Formula],
  year: Int,
  past: Past,
  causes: [Cause],
  options: Options,
) -> YearReport {
  proved require causes.all_distinct(cause => cause.name)

  // What's reported is what was found for this year, with the user's threshold for a flag.
  claim before report.explained(heading, exact, _, flag_above) {
    heading == year
      and flag_above == options.flag_above
      and last explanation.explain(formulas, year, past, causes) returned finding
      and finding == :explained(exact)
  }

  claim before report.withheld(heading, shown, mixture) {
    heading == year
      and shown == causes
      and last explanation.explain(formulas, year, past, causes) returned finding
      and finding == :withheld(mixture)
  }

  // An explanation is rounded to the user's number of places. With --exact, it's at the figures'
  // own scale, where `column.round` changes nothing.
  claim before report.explained(_, exact, notation, _) {
    if options.exact {
      notation is :fractions(_) and notation.scale() == exact.denominator
    } else {
      notation == :decimals(options.decimals)
    }
  }

  // The total is given the same finding.
  claim if succeeds {
    last explanation.explain(formulas, year, past, causes) returned finding
      and finding == result.finding
  }

  // The text is that report, and nothing else.
  claim if succeeds {
    if result.finding is :withheld(_) {
      last report.withheld returned text and text == result.text
    } else {
      last report.explained returned text and text == result.text
    }
  }

  finding = explanation.explain(formulas, year, past, causes) catch e {
    problem = match e {
      explanation.WrongAnswer(_) => "Python's figures don't add up, which is a bug"
      NoAnswer(_) => "Python didn't answer"
    }

    fail stopped_at(year, problem)
  }

  text = match finding {
    :explained(exact) => {
      notation = options.notation(Product.of(exact.denominator))
      report.explained(year, exact, notation, options.flag_above)
    }
    :withheld(mixture) => report.withheld(year, causes, mixture)
  }

  YearReport { finding, text }
}

fn print_year(year: Int, inputs: Inputs, options: Options, edit has_warned: Bool) -> Finding {
  // The year's report is printed, and nothing else is. The total is given the same finding.
  claim print.calls.size <= 1
  claim if succeeds {
    any report_year(_, reported_year, _, _, _) returned done {
      reported_year == year and print(done.text) returned _ and done.finding == result
    }
  }

  YearReport { finding, text } = warn_if_slow(year, edit has_warned, () => {
    past = assumptions.past_of(year, inputs.model, inputs.old_set)
    causes = assumptions.causes_in(year, inputs.model, inputs.old_set, inputs.new_set)
    warn_if_many_causes(year, causes)

    // If Python runs out of memory or is killed, the call to it panics. Writing out long figures
    // can be as slow as Python is, so that has to yield.
    tasks.isolated_yielding(
      tasks.Limits {},
      forever,
      () => report_year(inputs.model.formulas, year, past, causes, options),
    )
  }) catch tasks.StopReport(_) {
    fail stopped_at(year, "the calculation crashed, perhaps for lack of memory")
  }

  // Waiting for a reader, such as a pager, is no part of working the year out.
  print(text)
  finding
}

// Each of the years has a summary, or else is withheld.
fn print_total(years: [Int], summaries: [Summary], withheld_years: [Int], options: Options) {
  // No figures are reported if a year is withheld. Otherwise they're these years' total, in the
  // notation that the user asked for.
  claim before report.totaled(exact, notation) {
    withheld_years.is_empty()
      and exact == Total.of(summaries, options.flag_above)
      and if options.exact {
        notation is :fractions(_) and notation.scale() == exact.figures.denominator.number
      } else {
        notation == :decimals(options.decimals)
      }
  }

  claim print.calls.size <= 1
  claim if succeeds and withheld_years.is_empty() {
    last report.totaled returned text and print(text) returned _
  }

  if withheld_years.is_empty() {
    exact = Total.of(summaries, options.flag_above)
    print(report.totaled(exact, options.notation(exact.figures.denominator)))
  } else {
    print(report.total_withheld(years, withheld_years))
  }
}

fn run(options: Options) -> Exit {
  inputs = Inputs.from_files(options)
  for name in inputs.model.unused_assumptions() { warn("the forecast doesn't use {name}") }

  var summaries = List<Summary>(), withheld_years = List<Int>(), has_warned = false
  for index, year in inputs.years() {
    if index > 0 { print("\n") }
    if not inputs.can_compare(year) {
      print(report.not_compared(year, is_in_old_set: inputs.old_set.covers(year)))
      continue
    }

    finding = print_year(year, inputs, options, edit has_warned)
    match finding {
      :explained(exact) => if options.total {
        summaries.push(Summary.of(year, exact, options.flag_above))
      }
      :withheld(_) => withheld_years.push(year)
    }
  }

  if options.total {
    print("\n")
    shared_years = inputs.years().filter(year => inputs.can_compare(year))
    print_total(shared_years, summaries, withheld_years, options)
  }

  if withheld_years.is_empty() { :explained } else { :withheld }
}

fn main() -> u8 {
  options = cli.read<Options>("forecast-moved") catch e { return cli.report(e) }
  exit = run(options) catch failure {
    return io.report(failure.exit.code, "forecast-moved: {system.unquoted_line(failure.message)}")
  }

  exit.code
}
