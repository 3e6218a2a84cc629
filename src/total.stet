// The total of the years that both sets cover, made from what was already found for each.
import ./cause { is_unchanged }
import ./explanation { Explanation }
import ./figures { Figures, are_within_spans, in_total, is_sum_of }

data CauseInYear { name: Text, is_revised: Bool, is_flagged: Bool }

// What the total needs from an explained year. `causes` lines up with the figures' amounts.
pub type Summary { pub readonly year: Int, figures: Figures, causes: List<CauseInYear> }
  claim @causes.size == @figures.amounts.size

pub fn Summary.of(year: Int, exact: Explanation, flag_above: Size) -> Summary {
  claim result.year == year and result.figures == Figures.of(exact)
  claim result.causes.size == exact.contributions.size
  claim every at, each in exact.contributions {
    result.causes[at].name == each.cause.name
      and result.causes[at].is_revised == (not is_unchanged(each.cause))
      and result.causes[at].is_flagged == each.is_flagged(flag_above)
  }

  Summary {
    year,
    figures: Figures.of(exact),
    causes: exact.contributions.map(each => CauseInYear {
      name: each.cause.name,
      is_revised: each.cause.is_revised(),
      is_flagged: each.is_flagged(flag_above),
    }),
  }
}

// Why a cause is flagged in the total.
pub type Flag =
  | in_years(List<Int>)  // It's flagged in each of these years.
  | years_offset  // It's steady in each year, but their spans add up to too much of its total.

pub data CauseInTotal { name: Text, is_revised: Bool, flag: Flag? }

pub data Total { years: List<Int>, figures: Figures, causes: List<CauseInTotal> }

pub fn Total.of(summaries: [Summary], flag_above: Size) -> Total {
  require not summaries.is_empty()
  require summaries.all(each => each.names() == summaries[0].names())

  claim is_sum_of(result.figures, summaries.map(each => each.figures))
  claim result.years == summaries.map(each => each.year)

  // The amounts that are added together belong to one cause, and the sum has its name.
  claim every each in summaries { each.names() == result.causes.map(cause => cause.name) }

  // A cause is unchanged just if it is in every year.
  claim every at, cause in result.causes {
    (not cause.is_revised) == summaries.all(each => not each.causes[at].is_revised)
  }

  // Its flag has just the years in which it's flagged. If there are none, its summed span decides.
  claim every at, cause in result.causes {
    flagged = summaries.filter(each => each.causes[at].is_flagged).map(each => each.year)
    span = result.figures.spans[at].value()
    size = result.figures.amounts[at].value().abs()
    match cause.flag {
      some(:in_years(listed)) => listed == flagged and not flagged.is_empty()
      some(:years_offset) => flagged.is_empty() and 100 * span > flag_above * size
      none => flagged.is_empty() and 100 * span <= flag_above * size
    }
  }

  // No total that depends heavily on the order is passed off as steady. Take any two orders, and
  // let `gaps` have how much more a cause adds in the one than in the other, in each year.
  spec years = summaries.map(each => each.figures)
  claim every at, cause in result.causes {
    every gaps: [Int] {
      if are_within_spans(gaps, at, years)
          and 100 * in_total(gaps, result.figures, years)
            > flag_above * result.figures.amounts[at].value().abs() {
        cause.flag is not none
      }
    }
  } by {
    figures.spans_bound_the_total(at, result.figures, years)
  }

  sum = Figures.sum(summaries.map(each => each.figures))
  Total {
    years: summaries.map(each => each.year),
    figures: sum,
    causes: List.filled_by(summaries[0].causes.size, at => CauseInTotal {
      name: summaries[0].causes[at].name,
      is_revised: summaries.any(each => each.causes[at].is_revised),
      flag: flag_in_total(at, summaries, sum, flag_above),
    }),
  }
}

fn flag_in_total(at: Int, summaries: [Summary], sum: Figures, flag_above: Size) -> Flag? {
  years = summaries.filter(each => each.causes[at].is_flagged).map(each => each.year)
  if not years.is_empty() { return :in_years(years) }
  if explanation.is_flagged(sum.spans[at], sum.amounts[at], flag_above) { return :years_offset }
  none
}

fn Summary.names(self) -> List<Text> { @causes.map(cause => cause.name) }
