// One year's explanation. Python proposes the figures, and they're checked here before they're
// used.
import big { Integer }
import ./cause { Cause, is_unchanged }
import ./formula { Formula }
import ./fraction { Positive }
import ./mixtures { Averages, Effect, Effects, Mixtures, Past, Undefined }

// `amount` is the average of the cause's effects over the orders.
pub data Contribution { cause: Cause, amount: Integer, lowest: Effect, highest: Effect }

// Every Integer in here is a count of 1/denominator.
pub type Explanation {
  pub readonly denominator: Positive,
  pub readonly old_forecast: Integer,
  pub readonly new_forecast: Integer,
  pub readonly contributions: List<Contribution>,
}
  // The contributions add exactly to the change in the forecast.
  claim @contributions.sum(each => each.amount.value())
    == @new_forecast.value() - @old_forecast.value()
  // A cause whose assumptions didn't change contributes zero, and has no effect in any order.
  claim every each in @contributions {
    if is_unchanged(each.cause) {
      each.amount.value() == 0
        and each.lowest.amount.value() == 0
        and each.highest.amount.value() == 0
    }
  }

// A cause is flagged if its effect depends heavily on the others. The report shows that by a star.
pub fn Contribution.is_flagged(self, flag_above: Size) -> Bool {
  spec low = @lowest.amount.value()
  spec high = @highest.amount.value()
  claim result == (100 * (high - low) > flag_above * @amount.value().abs())

  // A cause that costs money in one order and saves it in another isn't passed off as steady.
  claim if low < 0 < high and low <= @amount.value() <= high and flag_above <= 100 { result }

  // A cause that does the same in every order is never flagged.
  claim if low == high { not result }

  is_flagged(@span(), @amount, flag_above)
}

pub fn Contribution.span(self) -> Integer {
  claim result.value() == @highest.amount.value() - @lowest.amount.value()

  @highest.amount.sub(@lowest.amount)
}

// The rule for a flag, in a year and in the total: the cause's effects span more than `flag_above`
// percent of its contribution.
pub fn is_flagged(span: Integer, amount: Integer, flag_above: Size) -> Bool {
  claim result == (100 * span.value() > flag_above * amount.value().abs())

  span.mul_int(100).compare(amount.abs().mul_int(flag_above)) > 0
}

pub type Finding = explained(Explanation) | withheld(Undefined)

// Python left out a cause, or its figures don't add up. Only a bug can cause this.
pub data WrongAnswer {}

fn no_effects() -> Effects {
  nothing = Effect { amount: Integer.from_int(0), after_causes: [] }
  Effects { average: Integer.from_int(0), lowest: nothing, highest: nothing }
}

// Whether every figure is Python's own: the forecasts, and each revised cause's average, lowest and
// highest effects, with the causes that those come after.
spec fn has_figures_of(found: Explanation, averages: Averages) -> Bool {
  found.denominator == averages.denominator
    and found.old_forecast == averages.old_forecast
    and found.new_forecast == averages.new_forecast
    and every each in found.contributions {
      is_unchanged(each.cause)
        or averages.by_cause.get(each.cause.name)
          == Effects { average: each.amount, lowest: each.lowest, highest: each.highest }
    }
}

// Whether each revised cause has an average, and those add up to the change in the forecast.
spec fn adds_up(averages: Averages, causes: [Cause]) -> Bool {
  every cause in causes { is_unchanged(cause) or averages.by_cause.has(cause.name) }
    and causes.sum(cause => share_of(cause, averages))
      == averages.new_forecast.value() - averages.old_forecast.value()
}

spec fn share_of(cause: Cause, averages: Averages) -> Int {
  effects = averages.by_cause.get(cause.name) else return 0
  if is_unchanged(cause) { 0 } else { effects.average.value() }
}

fn Explanation.checked(causes: [Cause], averages: Averages) -> Explanation {
  claim succeeds == adds_up(averages, causes)
  claim if succeeds { result.contributions.map(each => each.cause) == causes }

  // Nothing is adjusted to make it add up.
  claim if succeeds { has_figures_of(result, averages) }

  var contributions = List<Contribution>(), total = Integer.from_int(0)
  for at, cause in causes {
    invariant total.value() == contributions.sum(each => each.amount.value())
    invariant total.value() == causes[..at].sum(each => share_of(each, averages))
    invariant contributions.map(each => each.cause) == causes[..at]

    Effects { average, lowest, highest } = if cause.is_revised() {
      averages.by_cause.get(cause.name) else fail WrongAnswer {}
    } else {
      no_effects()
    }

    total = total.add(average)
    contributions.push(Contribution { cause, amount: average, lowest, highest })
  }

  if total.compare(averages.new_forecast.sub(averages.old_forecast)) != 0 { fail WrongAnswer {} }

  Explanation {
    denominator: averages.denominator,
    old_forecast: averages.old_forecast,
    new_forecast: averages.new_forecast,
    contributions,
  }
}

// The averages don't depend on the order, but the rows and the choice among equally simple mixtures
// would. So the order that the causes were given in is forgotten first.
pub fn in_name_order(causes: [Cause]) -> List<Cause> {
  // No cause is lost, repeated or altered. The claims on `explain` rely on this.
  claim is_permutation(result, causes)
  claim every at in 1..result.size { result[at - 1].name <= result[at].name }

  causes.sorted_by(cause => cause.name[..])
}

pub proof fn order_is_forgotten(causes: [Cause], reordered: [Cause]) {
  require is_permutation(causes, reordered), causes.all_distinct(cause => cause.name)

  claim in_name_order(causes) == in_name_order(reordered)
}

pub fn explain(formulas: [Formula], year: Int, past: Past, causes: [Cause]) -> Finding {
  // Two causes of one name would share an answer, and would keep the order they were given in.
  proved require causes.all_distinct(cause => cause.name)

  // A year is withheld just when Python finds an undefined mixture.
  claim if succeeds {
    (result is :withheld(_)) == (Mixtures.average returned :ok(:undefined(_)))
  }

  // An undefined mixture is always passed on, just as Python found it.
  claim every Mixtures.average(_, _, _, _, _) returned answer {
    if answer is :ok(:undefined(mixture)) { succeeds and result == :withheld(mixture) }
  }

  // Each cause has one contribution.
  claim if succeeds and result is :explained(found) {
    found.contributions.map(each => each.cause) == in_name_order(causes)
  }

  // An explanation has Python's figures, and those are refused only if they don't add up.
  claim every Mixtures.average(_, _, _, _, _) returned answer {
    if answer is :ok(:averaged(averages)) {
      if adds_up(averages, in_name_order(causes)) {
        succeeds and result is :explained(found) and has_figures_of(found, averages)
      } else {
        fails WrongAnswer
      }
    }
  }

  // Python is asked once, about these formulas, this year and its past.
  claim Mixtures.average.calls.size == 1
  claim before Mixtures.average(asked_formulas, asked_year, asked_past, _, _) {
    asked_formulas == formulas and asked_year == year and asked_past == past
  }

  // Python never sees the order that the causes were given in.
  claim before Mixtures.average(_, _, _, revised, unchanged) {
    revised == in_name_order(causes).filter(cause => cause.is_revised())
      and unchanged == in_name_order(causes).filter(cause => not cause.is_revised())
  }

  ordered = in_name_order(causes)
  answer = Mixtures.average(
    formulas,
    year,
    past,
    ordered.filter(cause => cause.is_revised()),
    ordered.filter(cause => not cause.is_revised()),
  )

  match answer {
    :ok(:averaged(averages)) => :explained(Explanation.checked(ordered, averages))
    :ok(:undefined(mixture)) => :withheld(mixture)
    :timed_out | :canceled | :malformed => fail NoAnswer {}
  }
}
