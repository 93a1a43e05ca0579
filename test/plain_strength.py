"""The strength table, worked out plainly from its definitions. It shares nothing with the program.

Each answer is a linear program in the members' own q, with the factor on the loads as an unknown.
"""
from decimal import ROUND_FLOOR, Context
from fractions import Fraction
from math import floor, inf, isqrt

from plain_simplex import Region
from plain_statics import is_cable


def limit_on_q(force, squared_length):
    length = Fraction(isqrt(squared_length.numerator), isqrt(squared_length.denominator))
    if length**2 == squared_length:
        return force / length
    square, wide = force**2 / squared_length, Context(prec=200)
    root = wide.sqrt(wide.divide(square.numerator, square.denominator))
    return Fraction(Context(prec=9, rounding=ROUND_FLOOR).plus(root))


def factor_text(factor):
    return "unlimited" if factor == inf else "%d.%03d" % divmod(floor(factor * 1000), 1000)


def plain_margins(model):
    """The cells of a row that come after its verdict."""
    free = [name for name in model.columns if not is_cable(name)]
    balance = model.balance(load_factor="factor")
    limits = [
        (name, sign, limit_on_q(force, model.squared_lengths[name]))
        for name in model.members()
        for sign, force in zip([1, -1], model.capacities.get(name.split()[1], []))
    ]
    within = [{None: q, name: -sign, f"spare {name} {sign}": -1} for name, sign, q in limits]
    as_loaded = {"factor": 1, None: -1}

    holding = Region([as_loaded, *balance], free)
    if holding.is_empty:
        return []
    peaks = [(holding.greatest({name: sign}), q) for name, sign, q in limits]
    sure = min([q / peak for peak, q in peaks if 0 < peak < inf], default=inf)
    sure_text = "none" if any(peak == inf for peak, _ in peaks) else factor_text(sure)

    best = Region(balance + within, free).greatest({"factor": 1})
    strength = "WITHIN" if all(peak <= q for peak, q in peaks) else "DEPENDS" if best >= 1 else "OVERLOADED"
    if best == inf:
        return [strength, sure_text, "unlimited"]

    at_best = Region([{"factor": 1, None: -best}, *balance, *within], free)
    least_shares = [(name, -at_best.greatest({name: -sign}) / q) for name, sign, q in limits]
    named = [name.split()[1] for name, share in least_shares if share >= Fraction("0.999999")]
    return [strength, sure_text, factor_text(best), ", ".join(named)]
