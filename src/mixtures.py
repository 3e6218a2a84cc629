"""The Python side of mixtures.stet.

A mixture is an int, in which bit i is set if the i-th revised cause has its new values.
"""
import functools
import itertools
import math
import operator
from fractions import Fraction
from typing import NamedTuple

from stet import Averages, Comparison, Effect, Effects, Flaw, Operator, Outcome, Step, Undefined


class Trouble(NamedTuple):
    """An undefined value, which says where it began.

    It's returned and stored like any value, and never raised, since one from an earlier year
    matters only if something reads it.
    """

    formula: str
    year: int
    flaw: Flaw


def flaw_in(operation, left, right):
    """Returns why one of the OPERATORS is undefined for these operands, or None if it isn't."""
    if operation is operator.truediv and not right:
        return Flaw.division_by_zero
    if operation is operator.pow:
        # Fraction would answer with a float, which isn't exact.
        if right.denominator != 1:
            return Flaw.fractional_power
        if not left and right < 0:
            return Flaw.division_by_zero
    return None


OPERATORS = {
    Operator.add: operator.add,
    Operator.subtract: operator.sub,
    Operator.multiply: operator.mul,
    Operator.divide: operator.truediv,
    Operator.power: operator.pow,
    Operator.least: min,
    Operator.greatest: max,
}

COMPARISONS = {
    Comparison.below: operator.lt,
    Comparison.at_most: operator.le,
    Comparison.equals: operator.eq,
    Comparison.differs: operator.ne,
    Comparison.at_least: operator.ge,
    Comparison.above: operator.gt,
}


def exact(number):
    return Fraction(number.numerator, number.denominator)


def this_years_values(cause):
    """Returns the cause's old values and its new ones."""
    return (
        {each.name: exact(each.old_value.number) for each in cause.assumptions},
        {each.name: exact(each.new_value.number) for each in cause.assumptions},
    )


def earlier_values(at, cause):
    """Returns the old and the new values that the cause carries from one of the earlier years."""
    carried = {each.name: each.earlier[at] for each in cause.assumptions if each.earlier}
    return (
        {name: exact(then.old_number) for name, then in carried.items()},
        {name: exact(then.new_number) for name, then in carried.items()},
    )


class Year:
    """One year's assumptions and formulas, worked out for one mixture at a time.

    All the mixtures share `values`, to save copying the unchanged assumptions for each. What a
    formula leaves there is never read in the next mixture, since a formula uses only those above it.
    """

    def __init__(self, year, formulas, values_of, revised, unchanged):
        self.formulas = formulas
        self.values = {"year": Fraction(year)}
        for cause in unchanged:
            old, _ = values_of(cause)
            self.values.update(old)

        self.revisions = {}  # By the cause's bit, for each cause whose values differ in this year.
        for index, cause in enumerate(revised):
            old, new = values_of(cause)
            self.values.update(old)
            if old != new:
                self.revisions[1 << index] = old, new

    def _mix(self, mixture):
        for bit, (old, new) in self.revisions.items():
            self.values.update(new if mixture & bit else old)

    def forecast(self, mixture, year_before):
        """Returns the forecast, or the Trouble of the first formula that's undefined."""
        self._mix(mixture)
        for formula in self.formulas:
            result = evaluate(formula, self.values, year_before)
            if type(result) is Trouble:
                return result
            self.values[formula.name] = result
        return self.values["forecast"]

    def carry(self, mixture, year_before):
        """Returns the values for the next year to read. They last only until the next call."""
        self._mix(mixture)
        for formula in self.formulas:
            self.values[formula.name] = evaluate(formula, self.values, year_before)
        return self.values


def evaluate(formula, values, year_before):
    """Returns a Fraction, or the first Trouble that it meets. The first year has None before it."""
    stack, at = [], 0
    while at < len(formula.steps):
        match formula.steps[at]:
            case Step.load(name):
                value = values[name]
                if type(value) is Trouble:
                    return value
                stack.append(value)
            case Step.apply(kind):
                operation, right, left = OPERATORS[kind], stack.pop(), stack.pop()
                flaw = flaw_in(operation, left, right)
                if flaw is not None:
                    return Trouble(formula.name, int(values["year"]), flaw)
                stack.append(operation(left, right))
            case Step.number(number):
                stack.append(exact(number))
            case Step.skip(count):
                at += count
            case Step.skip_unless(comparison, count):
                right, left = stack.pop(), stack.pop()
                if not COMPARISONS[comparison](left, right):
                    at += count
            case Step.previous(name, count):
                # The next steps work out FIRST. The first year goes on to them, and others skip them.
                if year_before is not None:
                    value = year_before[name]
                    if type(value) is Trouble:
                        return value
                    stack.append(value)
                    at += count
            case step:
                raise ValueError(f"unknown step: {step}")
        at += 1
    [result] = stack
    return result


def simplest_first(cause_count):
    """Yields every mixture, those with the fewest new causes first."""
    bits = [1 << index for index in range(cause_count)]
    for size in range(cause_count + 1):
        yield from map(sum, itertools.combinations(bits, size))


def new_causes(mixture, revised):
    return [cause.name for index, cause in enumerate(revised) if mixture >> index & 1]


def replay(past, revised, unchanged):
    """Returns a function from a mixture to its values in the last of the earlier years."""
    years = [
        Year(year, past.formulas, functools.partial(earlier_values, at), revised, unchanged)
        for at, year in enumerate(past.years)
    ]
    if not years:
        return lambda mixture: None

    @functools.cache
    def work_out(mixture):
        year_before = None
        for year in years:
            year_before = year.carry(mixture, year_before)
        return dict(year_before)  # The cache needs a copy, which the next mixture won't overwrite.

    # Mixtures that differ only in causes with no earlier revision have the same past.
    revised_earlier = 0
    for year in years:
        for bit in year.revisions:
            revised_earlier |= bit
    return lambda mixture: work_out(mixture & revised_earlier)


def forecast_each_mixture(formulas, year, past, revised, unchanged):
    """Yields each mixture, simplest first, with its forecast or its Trouble."""
    this_year = Year(year, formulas, this_years_values, revised, unchanged)
    year_before_in = replay(past, revised, unchanged)
    for mixture in simplest_first(len(revised)):
        yield mixture, this_year.forecast(mixture, year_before_in(mixture))


def undefined_in(mixture, trouble, revised):
    return Undefined(
        new_causes=new_causes(mixture, revised),
        formula=trouble.formula,
        year=trouble.year,
        flaw=trouble.flaw,
    )


def effects_of(index, forecasts):
    """Returns what a cause adds to each mixture in which it's still old, simplest first."""
    bit = 1 << index
    return {
        mixture: forecasts[mixture | bit] - forecast
        for mixture, forecast in forecasts.items()
        if not mixture & bit
    }


def average_over_orders(effects, cause_count):
    """Averages a cause's effect over all the orders, without listing them.

    The effect depends only on which causes came before. The cause is equally often in each place of
    the order, and in a given place it equally often follows each set of that many others.
    """
    totals = [Fraction(0)] * cause_count
    for mixture, effect in effects.items():
        totals[mixture.bit_count()] += effect
    by_place = [total / math.comb(cause_count - 1, place) for place, total in enumerate(totals)]
    return sum(by_place) / cause_count


def summarize(effects, revised):
    """Returns a cause's Effects, still in Fractions. Of tied mixtures, it names the simplest."""

    def extreme(pick):
        mixture = pick(effects, key=effects.get)
        return Effect(effects[mixture], new_causes(mixture, revised))

    return Effects(average_over_orders(effects, len(revised)), extreme(min), extreme(max))


def over_one_denominator(old, new, by_cause):
    figures = [old, new]
    for each in by_cause.values():
        figures += [each.average, each.lowest.amount, each.highest.amount]
    denominator = math.lcm(*(figure.denominator for figure in figures))

    def units(figure):
        return figure.numerator * (denominator // figure.denominator)

    def in_units(effect):
        return Effect(units(effect.amount), effect.after_causes)

    scaled = {
        name: Effects(units(each.average), in_units(each.lowest), in_units(each.highest))
        for name, each in by_cause.items()
    }
    return Averages(denominator, units(old), units(new), scaled)


def average(formulas, year, past, revised, unchanged):
    forecasts = {}
    for mixture, forecast in forecast_each_mixture(formulas, year, past, revised, unchanged):
        if type(forecast) is Trouble:
            return Outcome.undefined(undefined_in(mixture, forecast, revised))
        forecasts[mixture] = forecast

    by_cause = {
        cause.name: summarize(effects_of(index, forecasts), revised)
        for index, cause in enumerate(revised)
    }
    all_new = (1 << len(revised)) - 1
    return Outcome.averaged(over_one_denominator(forecasts[0], forecasts[all_new], by_cause))
