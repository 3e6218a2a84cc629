// The exact figures of one year, or their sums over several years.
import big { Integer }
import ./explanation { Explanation }
import ./fraction { Positive }
import ./product { Product }

// Every Integer in here is a count of 1/denominator.
pub type Figures {
  pub readonly denominator: Product,
  pub readonly old_forecast: Integer,
  pub readonly new_forecast: Integer,
  pub readonly amounts: List<Integer>,  // The causes' contributions, in order of name.

  // Each cause's highest effect minus its lowest in one year, or the sum of those over the years.
  // They aren't printed, and only decide a flag in the total.
  pub readonly spans: List<Integer>,
}
  claim @spans.size == @amounts.size
  // The contributions add exactly to the change in the forecast.
  claim @amounts.sum(amount => amount.value()) == @new_forecast.value() - @old_forecast.value()

pub fn Figures.of(year: Explanation) -> Figures {
  claim result.denominator.number == year.denominator
  claim result.old_forecast == year.old_forecast and result.new_forecast == year.new_forecast
  claim result.amounts == year.contributions.map(each => each.amount)
  claim every at, each in year.contributions {
    result.spans[at].value() == each.highest.amount.value() - each.lowest.amount.value()
  }

  Figures {
    denominator: Product.of(year.denominator),
    old_forecast: year.old_forecast,
    new_forecast: year.new_forecast,
    amounts: year.contributions.map(each => each.amount),
    spans: year.contributions.map(each => each.span()),
  }
}

// Names one of the figures, so that a claim can speak of them all.
type Figure = old_forecast | amount(Int) | span(Int) | new_forecast

// One of the figures, as a count of 1/denominator. A cause that isn't there contributes nothing.
spec fn units(figures: Figures, figure: Figure) -> Int {
  match figure {
    :old_forecast => figures.old_forecast.value()
    :amount(at) => if 0 <= at < figures.amounts.size { figures.amounts[at].value() } else { 0 }
    :span(at) => if 0 <= at < figures.spans.size { figures.spans[at].value() } else { 0 }
    :new_forecast => figures.new_forecast.value()
  }
}

spec fn denominator_of(figures: Figures) -> Int {
  claim result > 0

  figures.denominator.number.value()
}

spec fn is_common_denominator(common: Int, years: [Figures]) -> Bool {
  every year in years { common % denominator_of(year) == 0 }
}

// The sum of one figure over the years, as a count of 1/common.
spec fn sum_over(common: Int, years: [Figures], figure: Figure) -> Int {
  years.sum(year => units(year, figure) * (common / denominator_of(year)))
}

// Whether each figure in `total` is the exact sum of that figure over the years.
pub spec fn is_sum_of(total: Figures, years: [Figures]) -> Bool {
  is_common_denominator(denominator_of(total), years) and every figure: Figure {
    units(total, figure) == sum_over(denominator_of(total), years, figure)
  }
}

// The sum of one amount for each year, as a count of 1/denominator of the total. Each is given as a
// count of 1/denominator of its own year.
pub spec fn in_total(amounts: [Int], total: Figures, years: [Figures]) -> Int {
  range_list(0, min(amounts.size, years.size))
    .sum(at => amounts[at] * (denominator_of(total) / denominator_of(years[at])))
}

// Whether each year has an amount, which is at most the span of the cause's effects in that year.
pub spec fn are_within_spans(amounts: [Int], cause: Int, years: [Figures]) -> Bool {
  amounts.size == years.size
    and every at, year in years { amounts[at] <= units(year, :span(cause)) }
}

pub proof fn spans_bound_the_total(cause: Int, total: Figures, years: [Figures]) {
  require is_sum_of(total, years), 0 <= cause < total.spans.size

  claim every amounts: [Int] {
    if are_within_spans(amounts, cause, years) {
      in_total(amounts, total, years) <= total.spans[cause].value()
    }
  }

  prove units(total, :span(cause)) == sum_over(denominator_of(total), years, :span(cause))
}

fn Figures.plus(self, other: Figures) -> Figures {
  require @amounts.size == other.amounts.size

  claim result.amounts.size == @amounts.size
  claim denominator_of(result) == denominator_of(self) * denominator_of(other)
  claim every figure: Figure {
    units(result, figure)
      == units(self, figure) * denominator_of(other) + units(other, figure) * denominator_of(self)
  }

  (mine, theirs) = (@denominator.number, other.denominator.number)
  var amounts = List<Integer>()
  for at, amount in @amounts {
    invariant amounts.size == at and every done, each in amounts {
      each.value()
        == @amounts[done].value() * theirs.value() + other.amounts[done].value() * mine.value()
    }

    invariant amounts.sum(each => each.value())
      == @amounts[..at].sum(each => each.value()) * theirs.value()
        + other.amounts[..at].sum(each => each.value()) * mine.value()

    amounts.push(add_over(amount, mine, other.amounts[at], theirs))
  }

  Figures {
    denominator: @denominator.times(other.denominator),
    old_forecast: add_over(@old_forecast, mine, other.old_forecast, theirs),
    new_forecast: add_over(@new_forecast, mine, other.new_forecast, theirs),
    amounts,
    spans: List.filled_by(@spans.size, at => add_over(@spans[at], mine, other.spans[at], theirs)),
  }
}

// Returns a/b + c/d, as a count of 1/(b * d).
fn add_over(a: Integer, b: Positive, c: Integer, d: Positive) -> Integer { a.mul(d).add(c.mul(b)) }

// A year's denominator can have many thousands of digits. Adding half of the years to the other
// half is then far quicker than a running total, or than finding their least common multiple.
pub fn Figures.sum(years: [Figures]) -> Figures {
  require not years.is_empty(), years.all(year => year.amounts.size == years[0].amounts.size)

  claim result.amounts.size == years[0].amounts.size
  claim is_sum_of(result, years)

  if years is [only] { return only }
  half = years.size / 2
  earlier = Figures.sum(years[..half])
  later = Figures.sum(years[half..])
  proof scale_up(denominator_of(earlier), denominator_of(later), years[..half])
  proof scale_up(denominator_of(later), denominator_of(earlier), years[half..])
  earlier.plus(later)
}

// A multiple of a common denominator is one too, and the sums over it are that many times larger.
proof fn scale_up(common: Int, factor: Int, years: [Figures]) {
  require common > 0, factor > 0, is_common_denominator(common, years)

  claim is_common_denominator(common * factor, years)
  claim every figure: Figure {
    sum_over(common * factor, years, figure) == sum_over(common, years, figure) * factor
  } by {
    scale_up_figure(common, factor, years, figure)
  }
}

proof fn scale_up_figure(common: Int, factor: Int, years: [Figures], figure: Figure) {
  require common > 0, factor > 0, is_common_denominator(common, years)

  claim sum_over(common * factor, years, figure) == sum_over(common, years, figure) * factor

  sum_scaled(
    years,
    factor,
    year => units(year, figure) * (common / denominator_of(year)),
    year => units(year, figure) * (common * factor / denominator_of(year)),
  )
}
