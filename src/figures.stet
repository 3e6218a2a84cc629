// The exact figures of one table in the report.
import big { Integer }
import ./explanation { Explanation }
import ./fraction { Positive }

// Every Integer in here is a count of 1/denominator.
pub type Figures {
  pub readonly denominator: Positive,
  pub readonly old_forecast: Integer,
  pub readonly new_forecast: Integer,
  pub readonly amounts: List<Integer>,  // The causes' contributions, in order of name.
}
  // The contributions add exactly to the change in the forecast.
  claim @amounts.sum(amount => amount.value()) == @new_forecast.value() - @old_forecast.value()

pub fn Figures.of(year: Explanation) -> Figures {
  claim result.denominator == year.denominator
  claim result.old_forecast == year.old_forecast and result.new_forecast == year.new_forecast
  claim result.amounts == year.contributions.map(each => each.amount)

  Figures {
    denominator: year.denominator,
    old_forecast: year.old_forecast,
    new_forecast: year.new_forecast,
    amounts: year.contributions.map(each => each.amount),
  }
}
