// Works out one year's report, or else fails with the reason that the command has to stop there.
import tasks
import ./assumptions
import ./cause { Cause }
import ./explanation { Finding }
import ./failure { stopped_at }
import ./formula { Formula }
import ./inputs { Inputs }
import ./mixtures { Past }
import ./options { Options }
import ./product { Product }
import ./report
import ./warnings { warn_if_many_causes }

pub data YearReport { finding: Finding, text: Text }

pub fn work_out(year: Int, inputs: Inputs, options: Options) -> YearReport {
  claim if succeeds {
    any report_year(_, reported_year, _, _, _) returned done {
      reported_year == year and done == result
    }
  }

  past = assumptions.past_of(year, inputs.model, inputs.old_set)
  causes = assumptions.causes_in(year, inputs.model, inputs.old_set, inputs.new_set)
  warn_if_many_causes(year, causes)

  // If Python runs out of memory or is killed, the call to it panics. Writing out long figures can
  // be as slow as Python is, so that has to yield to the slow year's timer.
  tasks.isolated_yielding(
    tasks.Limits {},
    forever,
    () => report_year(inputs.model.formulas, year, past, causes, options),
  ) catch tasks.StopReport(_) {
    fail stopped_at(year, "the calculation crashed, perhaps for lack of memory")
  }
}

fn report_year(
  formulas: [Formula],
  year: Int,
  past: Past,
  causes: [Cause],
  options: Options,
) -> YearReport {
  proved require causes.all_distinct(cause => cause.name)

  // What's reported is what was found for this year, with the user's threshold for a flag.
  claim before report.explained(heading, exact, _, flag_above) {
    heading == year
      and flag_above == options.flag_above
      and last explanation.explain(formulas, year, past, causes) returned finding
      and finding == :explained(exact)
  }

  claim before report.withheld(heading, shown, mixture) {
    heading == year
      and shown == causes
      and last explanation.explain(formulas, year, past, causes) returned finding
      and finding == :withheld(mixture)
  }

  // An explanation is rounded to the user's number of places. With --exact, it's at the figures'
  // own scale, where `column.round` changes nothing.
  claim before report.explained(_, exact, notation, _) {
    if options.exact {
      notation is :fractions(_) and notation.scale() == exact.denominator
    } else {
      notation == :decimals(options.decimals)
    }
  }

  // The total is given the same finding.
  claim if succeeds {
    last explanation.explain(formulas, year, past, causes) returned finding
      and finding == result.finding
  }

  // The text is that report, and nothing else.
  claim if succeeds {
    if result.finding is :withheld(_) {
      last report.withheld returned text and text == result.text
    } else {
      last report.explained returned text and text == result.text
    }
  }

  finding = explanation.explain(formulas, year, past, causes) catch e {
    problem = match e {
      explanation.WrongAnswer(_) => "Python's figures don't add up, which is a bug"
      NoAnswer(_) => "Python didn't answer"
    }

    fail stopped_at(year, problem)
  }

  text = match finding {
    :explained(exact) => {
      notation = options.notation(Product.of(exact.denominator))
      report.explained(year, exact, notation, options.flag_above)
    }
    :withheld(mixture) => report.withheld(year, causes, mixture)
  }

  YearReport { finding, text }
}
