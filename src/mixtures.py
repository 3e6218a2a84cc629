"""The Python side of mixtures.stet.

A mixture is an int, in which bit i is set if the i-th revised cause has its new values.
"""
import math
import operator
from fractions import Fraction

from stet import Averages, Comparison, Operator, Step

OPERATORS = {
    Operator.add: operator.add,
    Operator.subtract: operator.sub,
    Operator.multiply: operator.mul,
    Operator.divide: operator.truediv,
    Operator.power: operator.pow,
    Operator.least: min,
    Operator.greatest: max,
}

COMPARISONS = {
    Comparison.below: operator.lt,
    Comparison.at_most: operator.le,
    Comparison.equals: operator.eq,
    Comparison.differs: operator.ne,
    Comparison.at_least: operator.ge,
    Comparison.above: operator.gt,
}


def exact(number):
    return Fraction(number.numerator, number.denominator)


def old_values(cause):
    return {each.name: exact(each.old_value.number) for each in cause.assumptions}


def new_values(cause):
    return {each.name: exact(each.new_value.number) for each in cause.assumptions}


def evaluate(formula, values):
    stack = []
    for step in formula.steps:
        match step:
            case Step.load(name):
                stack.append(values[name])
            case Step.apply(operation):
                stack[-2:] = [OPERATORS[operation](*stack[-2:])]
            case Step.number(number):
                stack.append(exact(number))
            case Step.choose(comparison):
                left, right, if_so, if_not = stack[-4:]
                stack[-4:] = [if_so if COMPARISONS[comparison](left, right) else if_not]
    [result] = stack
    return result


def forecast_each_mixture(formulas, year, revised, unchanged):
    """Returns the forecasts in a list that's indexed by mixture."""
    values = {"year": Fraction(year)}
    for cause in unchanged:
        values.update(old_values(cause))

    versions = [(old_values(cause), new_values(cause)) for cause in revised]
    forecasts = []
    for mixture in range(1 << len(revised)):
        for index, (old, new) in enumerate(versions):
            values.update(new if mixture >> index & 1 else old)
        for formula in formulas:
            values[formula.name] = evaluate(formula, values)
        forecasts.append(values["forecast"])
    return forecasts


def average_effect(forecasts, index, cause_count):
    """Averages a cause's effect over all the orders, without listing them.

    The effect depends only on which causes came before. The cause is equally often in each place of
    the order, and in a given place it equally often follows each set of that many others.
    """
    bit = 1 << index
    totals = [Fraction(0)] * cause_count
    for mixture, forecast in enumerate(forecasts):
        if not mixture & bit:
            totals[mixture.bit_count()] += forecasts[mixture | bit] - forecast
    by_place = [total / math.comb(cause_count - 1, place) for place, total in enumerate(totals)]
    return sum(by_place) / cause_count


def average(formulas, year, revised, unchanged):
    forecasts = forecast_each_mixture(formulas, year, revised, unchanged)
    old, new = forecasts[0], forecasts[-1]
    effects = {
        cause.name: average_effect(forecasts, index, len(revised))
        for index, cause in enumerate(revised)
    }

    denominator = math.lcm(*(figure.denominator for figure in [old, new, *effects.values()]))

    def units(figure):
        return figure.numerator * (denominator // figure.denominator)

    by_cause = {name: units(effect) for name, effect in effects.items()}
    return Averages(denominator, units(old), units(new), by_cause)
