"""Answers the port in stats.stet.

A tie ends a run, so means that are equal on paper have to come out equal. In binary, the mean of
0.1 and 0.2 is above 0.15. So the work is done on the decimals as they were written.
"""

import statistics
from decimal import Decimal
from fractions import Fraction


def as_written(value):
    return Decimal(repr(value))


def mean(values):
    if len(values) == 1:  # This saves most of the time that a long file of single readings takes.
        return values[0]
    return float(statistics.mean(map(as_written, values)))


def deviation(values):
    if len(values) == 1:
        return None
    return float(statistics.stdev(map(as_written, values)))


def rate(tallies):
    count = statistics.mean(Fraction(tally.count) for tally in tallies)
    units = statistics.mean(Fraction(as_written(tally.units)) for tally in tallies)
    return count / units


def means(groups):
    return [mean(values) for values in groups]


def deviations(groups):
    return [deviation(values) for values in groups]


def rates(groups, per):
    scale = Fraction(as_written(per))
    return [float(rate(tallies) * scale) for tallies in groups]
