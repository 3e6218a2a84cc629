// A table's figures, rounded for printing in a column that a reader can add up.
import big { Integer }
import ./figures { Figures }
import ./fraction { Positive }

// Each figure is a count of the smallest step that's printed, such as a cent.
pub data Column {
  old_forecast: Integer,
  amounts: List<Integer>,  // One for each of the contributions.
  rounding: Integer,
  new_forecast: Integer,
}

// Whether steps/scale is within half a step of units/denominator.
pub spec fn is_nearest(
  steps: Integer,
  scale: Integer,
  units: Integer,
  denominator: Integer,
) -> Bool {
  error = steps.value() * denominator.value() - units.value() * scale.value()
  -denominator.value() <= 2 * error <= denominator.value()
}

// Converts a count of 1/denominator to a count of 1/scale. A half goes away from zero.
pub fn round(units: Integer, denominator: Positive, scale: Positive) -> Integer {
  claim is_nearest(result, scale, units, denominator)
  claim if scale == denominator { result.value() == units.value() }

  if scale == denominator { return units }
  units.mul(scale).div_rounded(denominator, :half_up) else panic("the denominator isn't zero")
}

// `scale` is the number of steps in 1, such as 100 for cents.
pub fn Column.of(exact: Figures, scale: Positive) -> Column {
  // The column adds up.
  claim result.old_forecast.value()
      + result.amounts.sum(amount => amount.value())
      + result.rounding.value()
    == result.new_forecast.value()

  // No figure was nudged to make it add up.
  claim is_nearest(result.old_forecast, scale, exact.old_forecast, exact.denominator.number)
  claim is_nearest(result.new_forecast, scale, exact.new_forecast, exact.denominator.number)
  claim result.amounts.size == exact.amounts.size
  claim every at, amount in result.amounts {
    is_nearest(amount, scale, exact.amounts[at], exact.denominator.number)
  }

  // The rounding line can't hide real money: it's at most half a step for each other line.
  claim 2 * result.rounding.value().abs() <= exact.amounts.size + 2

  // At the figures' own scale, the contributions add up with nothing left over.
  claim if scale == exact.denominator.number { result.rounding.value() == 0 }

  old_forecast = round(exact.old_forecast, exact.denominator.number, scale)
  new_forecast = round(exact.new_forecast, exact.denominator.number, scale)
  spec denominator = exact.denominator.number.value()
  var amounts = List<Integer>(), total = Integer.from_int(0)
  for at, contribution in exact.amounts {
    invariant amounts.size == at and total.value() == amounts.sum(amount => amount.value())
    invariant if scale == exact.denominator.number { total.value() == exact_total(exact, at) }

    // Each figure adds at most half a step of error.
    invariant 2 * (total.value() * denominator - exact_total(exact, at) * scale.value()).abs()
      <= at * denominator

    amount = round(contribution, exact.denominator.number, scale)
    total = total.add(amount)
    amounts.push(amount)
  }

  rounding = new_forecast.sub(old_forecast).sub(total)
  proof errors_add_up(
    old_forecast.value(),
    total.value(),
    new_forecast.value(),
    exact.old_forecast.value(),
    exact.new_forecast.value(),
    denominator,
    scale.value(),
    exact.amounts.size,
  )
  Column { old_forecast, amounts, rounding, new_forecast }
}

// The total of the first `count` contributions.
spec fn exact_total(exact: Figures, count: Int) -> Int {
  exact.amounts[..count].sum(amount => amount.value())
}

// If each end is off by at most half a step, and the total between them by at most `count` halves,
// then at most count + 2 halves are left over.
proof fn errors_add_up(
  start: Int,
  total: Int,
  end: Int,
  exact_start: Int,
  exact_end: Int,
  denominator: Int,
  scale: Int,
  count: Int,
) {
  require denominator > 0
  require 2 * (start * denominator - exact_start * scale).abs() <= denominator
  require 2 * (end * denominator - exact_end * scale).abs() <= denominator
  require 2 * (total * denominator - (exact_end - exact_start) * scale).abs() <= count * denominator

  claim 2 * (end - start - total).abs() <= count + 2
}
