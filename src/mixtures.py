"""The Python side of mixtures.stet.

A mixture is an int, in which bit i is set if the i-th revised cause has its new values.
"""
import itertools
import math
import operator
from fractions import Fraction

from stet import Averages, Comparison, Effect, Effects, Flaw, Operator, Outcome, Step, Undefined


class UndefinedMixture(Exception):
    """Holds the Undefined that describes it."""


def divide(dividend, divisor):
    return dividend / divisor if divisor else Flaw.division_by_zero


def power(base, exponent):
    # Fraction would answer with a float, which isn't exact.
    if exponent.denominator != 1:
        return Flaw.fractional_power
    return Flaw.division_by_zero if base == 0 and exponent < 0 else base**exponent


OPERATORS = {
    Operator.add: operator.add,
    Operator.subtract: operator.sub,
    Operator.multiply: operator.mul,
    Operator.divide: divide,
    Operator.power: power,
    Operator.least: min,
    Operator.greatest: max,
}

COMPARISONS = {
    Comparison.below: operator.lt,
    Comparison.at_most: operator.le,
    Comparison.equals: operator.eq,
    Comparison.differs: operator.ne,
    Comparison.at_least: operator.ge,
    Comparison.above: operator.gt,
}


def exact(number):
    return Fraction(number.numerator, number.denominator)


def old_values(cause):
    return {each.name: exact(each.old_value.number) for each in cause.assumptions}


def new_values(cause):
    return {each.name: exact(each.new_value.number) for each in cause.assumptions}


def evaluate(formula, values):
    """Returns a Fraction, or the first Flaw that it meets."""
    stack, at = [], 0
    while at < len(formula.steps):
        match formula.steps[at]:
            case Step.load(name):
                stack.append(values[name])
            case Step.apply(operation):
                result = OPERATORS[operation](*stack[-2:])
                if isinstance(result, Flaw):
                    return result
                stack[-2:] = [result]
            case Step.number(number):
                stack.append(exact(number))
            case Step.skip(count):
                at += count
            case Step.skip_unless(comparison, count):
                right, left = stack.pop(), stack.pop()
                if not COMPARISONS[comparison](left, right):
                    at += count
        at += 1
    [result] = stack
    return result


def simplest_first(cause_count):
    """Yields every mixture, those with the fewest new causes first."""
    bits = [1 << index for index in range(cause_count)]
    for size in range(cause_count + 1):
        yield from map(sum, itertools.combinations(bits, size))


def new_causes(mixture, revised):
    return [cause.name for index, cause in enumerate(revised) if mixture >> index & 1]


def forecast_each_mixture(formulas, year, revised, unchanged):
    """Returns the forecasts by mixture, simplest first, or raises UndefinedMixture."""
    values = {"year": Fraction(year)}
    for cause in unchanged:
        values.update(old_values(cause))

    versions = [(old_values(cause), new_values(cause)) for cause in revised]
    forecasts = {}
    for mixture in simplest_first(len(revised)):
        for index, (old, new) in enumerate(versions):
            values.update(new if mixture >> index & 1 else old)
        for formula in formulas:
            result = evaluate(formula, values)
            if isinstance(result, Flaw):
                raise UndefinedMixture(Undefined(new_causes(mixture, revised), formula.name, result))
            values[formula.name] = result
        forecasts[mixture] = values["forecast"]
    return forecasts


def effects_of(index, forecasts):
    """Returns what a cause adds to each mixture in which it's still old, simplest first."""
    bit = 1 << index
    return {
        mixture: forecasts[mixture | bit] - forecast
        for mixture, forecast in forecasts.items()
        if not mixture & bit
    }


def average_over_orders(effects, cause_count):
    """Averages a cause's effect over all the orders, without listing them.

    The effect depends only on which causes came before. The cause is equally often in each place of
    the order, and in a given place it equally often follows each set of that many others.
    """
    totals = [Fraction(0)] * cause_count
    for mixture, effect in effects.items():
        totals[mixture.bit_count()] += effect
    by_place = [total / math.comb(cause_count - 1, place) for place, total in enumerate(totals)]
    return sum(by_place) / cause_count


def summarize(effects, revised):
    """Returns a cause's Effects, still in Fractions. Of tied mixtures, it names the simplest."""

    def extreme(pick):
        mixture = pick(effects, key=effects.get)
        return Effect(effects[mixture], new_causes(mixture, revised))

    return Effects(average_over_orders(effects, len(revised)), extreme(min), extreme(max))


def over_one_denominator(old, new, by_cause):
    figures = [old, new]
    for each in by_cause.values():
        figures += [each.average, each.lowest.amount, each.highest.amount]
    denominator = math.lcm(*(figure.denominator for figure in figures))

    def units(figure):
        return figure.numerator * (denominator // figure.denominator)

    def in_units(effect):
        return Effect(units(effect.amount), effect.after_causes)

    scaled = {
        name: Effects(units(each.average), in_units(each.lowest), in_units(each.highest))
        for name, each in by_cause.items()
    }
    return Averages(denominator, units(old), units(new), scaled)


def average(formulas, year, revised, unchanged):
    try:
        forecasts = forecast_each_mixture(formulas, year, revised, unchanged)
    except UndefinedMixture as error:
        return Outcome.undefined(*error.args)

    by_cause = {
        cause.name: summarize(effects_of(index, forecasts), revised)
        for index, cause in enumerate(revised)
    }
    all_new = (1 << len(revised)) - 1
    return Outcome.averaged(over_one_denominator(forecasts[0], forecasts[all_new], by_cause))
