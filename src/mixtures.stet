// Asks Python's fractions module to evaluate the mixtures of old and new assumptions, and to
// average each cause's effect over the orders. mixtures.py answers the port.
import big { Integer }
import ./cause { Cause }
import ./formula { Formula }
import ./fraction { Positive }

// What a cause adds to the forecast when it's applied after just these other causes.
pub data Effect { amount: Integer, after_causes: List<Text> }

// A cause's effects over all the orders.
pub data Effects { average: Integer, lowest: Effect, highest: Effect }

// Every Integer in here is a count of 1/denominator, so that Stet can check them by adding.
pub data Averages {
  denominator: Positive,
  old_forecast: Integer,
  new_forecast: Integer,
  by_cause: Map<Text, Effects>,
}

pub table Flaw     | description: Str {
  division_by_zero | "divides by zero"
  fractional_power | "raises a number to a power that isn't whole"
}

// The simplest mixture that makes a formula undefined: the one with the fewest causes at their new
// values, and then the one whose causes come first. `formula` and `year` are where the trouble
// began.
pub data Undefined { new_causes: List<Text>, formula: Text, year: Int, flaw: Flaw }

// The years before the one that's asked about, in order, and the formulas that are carried from
// them. A model that doesn't look back has neither.
pub data Past { years: List<Int> = [], formulas: List<Formula> = [] }

pub type Outcome = averaged(Averages) | undefined(Undefined)

pub port Mixtures {
  // Each cause in `revised` is either all old or all new in a mixture, in every year. Those in
  // `unchanged` have the same values either way, so they aren't mixed. The formulas are in the
  // order to run them.
  average(
    formulas: [Formula],
    year: Int,
    past: Past,
    revised: [Cause],
    unchanged: [Cause],
  ) readonly within forever -> Outcome
}
