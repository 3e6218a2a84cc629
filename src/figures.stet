// The exact figures of one table in the report.
import big { Integer }
import ./explanation { Explanation }
import ./fraction { Positive }

// Every Integer in here is a count of 1/denominator.
pub type Figures {
  pub readonly denominator: Positive,
  pub readonly old_forecast: Integer,
  pub readonly new_forecast: Integer,
  pub readonly amounts: List<Integer>,  // The causes' contributions, in order of name.
}
  // The contributions add exactly to the change in the forecast.
  claim @amounts.sum(amount => amount.value()) == @new_forecast.value() - @old_forecast.value()

pub fn Figures.of(year: Explanation) -> Figures {
  claim result.denominator == year.denominator
  claim result.old_forecast == year.old_forecast and result.new_forecast == year.new_forecast
  claim result.amounts == year.contributions.map(each => each.amount)

  Figures {
    denominator: year.denominator,
    old_forecast: year.old_forecast,
    new_forecast: year.new_forecast,
    amounts: year.contributions.map(each => each.amount),
  }
}

fn Figures.plus(self, other: Figures) -> Figures {
  require @amounts.size == other.amounts.size

  (mine, theirs) = (@denominator, other.denominator)
  Figures {
    denominator: mine.mul(theirs),
    old_forecast: add_over(@old_forecast, mine, other.old_forecast, theirs),
    new_forecast: add_over(@new_forecast, mine, other.new_forecast, theirs),
    amounts: List.filled_by(
      @amounts.size,
      at => add_over(@amounts[at], mine, other.amounts[at], theirs),
    ),
  }
}

// Returns a/b + c/d, as a count of 1/(b * d).
fn add_over(a: Integer, b: Positive, c: Integer, d: Positive) -> Integer { a.mul(d).add(c.mul(b)) }

// A year's denominator can have many thousands of digits. Adding half of the years to the other
// half is then far quicker than a running total, or than finding their least common multiple.
pub fn Figures.sum(years: [Figures]) -> Figures {
  require not years.is_empty(), years.all(year => year.amounts.size == years[0].amounts.size)

  if years is [only] { return only }
  half = years.size / 2
  Figures.sum(years[..half]).plus(Figures.sum(years[half..]))
}
