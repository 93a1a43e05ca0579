"""The strength table, worked out plainly from its definitions. It shares nothing with the program.

Each answer is a linear program in the members' own q, with the factor on the loads as an unknown.
"""
import os
import re
import subprocess
from decimal import ROUND_FLOOR, Context
from fractions import Fraction
from math import floor, inf, isqrt

from plain_statics import is_cable


class Region:
    """The values that make each equation's sum zero, where only the `free` ones may be negative.

    A sum is a dict with its constant under None. This is the simplex method, with Bland's rule.
    """

    def __init__(self, equations, free):
        self.free, self.solved, self.is_empty = set(free), {}, False
        for equation in equations:
            terms = self.substituted(equation)
            if names := terms.keys() - {None}:
                self.solve(terms, min(names, key=lambda name: (name not in free, name)))
            elif terms:
                self.is_empty = True
        for name in sorted(self.free):
            if name not in self.solved and (rows := [r for r in self.bounded() if name in self.solved[r]]):
                self.swap(rows[0], name)
        while negative := [name for name in self.bounded() if self.solved[name].get(None, 0) < 0]:
            rising = [name for name, x in self.solved[negative[0]].items() if x > 0]
            if not rising:
                self.is_empty = True
                break
            self.swap(negative[0], min(rising))

    def bounded(self):
        return sorted(self.solved.keys() - self.free)

    def substituted(self, terms):
        total = {}
        for name, factor in terms.items():
            for other, x in self.solved.get(name, {name: 1}).items():
                total[other] = total.get(other, 0) + factor * x
        return {name: Fraction(x) for name, x in total.items() if x}

    def solve(self, terms, name):
        self.solved[name] = {other: -x / terms[name] for other, x in terms.items() if other != name}
        self.solved = {k: self.substituted(row) if name in row else row for k, row in self.solved.items()}

    def swap(self, leaving, entering):
        self.solve(self.solved.pop(leaving) | {leaving: -1}, entering)

    def greatest(self, objective):
        while True:
            terms = self.substituted(objective)
            if terms.keys() & self.free:
                return inf
            rising = [name for name, x in terms.items() if name and x > 0]
            if not rising:
                return terms.get(None, 0)
            entering = min(rising)
            rows = [(name, self.solved[name]) for name in self.bounded()]
            stops = [(-row.get(None, 0) / row[entering], name) for name, row in rows if row.get(entering, 0) < 0]
            if not stops:
                return inf
            self.swap(min(stops)[1], entering)


def limit_on_q(force, squared_length):
    length = Fraction(isqrt(squared_length.numerator), isqrt(squared_length.denominator))
    if length**2 == squared_length:
        return force / length
    square, wide = force**2 / squared_length, Context(prec=200)
    root = wide.sqrt(wide.divide(square.numerator, square.denominator))
    return Fraction(Context(prec=9, rounding=ROUND_FLOOR).plus(root))


def factor_text(factor):
    return "unlimited" if factor == inf else "%d.%03d" % divmod(floor(factor * 1000), 1000)


def plain_margins(model):
    """The cells of a row that come after its verdict."""
    free = [name for name in model.columns if not is_cable(name)]
    balance = [
        {name: column[row] for name, column in model.columns.items() if row in column}
        | {"factor": model.loads[row]}
        for row in model.rows
    ]
    limits = [
        (name, sign, limit_on_q(force, model.squared_lengths[name]))
        for name in model.members()
        for sign, force in zip([1, -1], model.capacities.get(name.split()[1], []))
    ]
    within = [{None: q, name: -sign, f"spare {name} {sign}": -1} for name, sign, q in limits]
    as_loaded = {"factor": 1, None: -1}

    holding = Region([as_loaded, *balance], free)
    if holding.is_empty:
        return []
    peaks = [(holding.greatest({name: sign}), q) for name, sign, q in limits]
    sure = min([q / peak for peak, q in peaks if 0 < peak < inf], default=inf)
    sure_text = "none" if any(peak == inf for peak, _ in peaks) else factor_text(sure)

    best = Region(balance + within, free).greatest({"factor": 1})
    strength = "WITHIN" if all(peak <= q for peak, q in peaks) else "DEPENDS" if best >= 1 else "OVERLOADED"
    if best == inf:
        return [strength, sure_text, "unlimited"]

    at_best = Region([{"factor": 1, None: -best}, *balance, *within], free)
    least_shares = [(name, -at_best.greatest({name: -sign}) / q) for name, sign, q in limits]
    named = [name.split()[1] for name, share in least_shares if share >= Fraction("0.999999")]
    return [strength, sure_text, factor_text(best), ", ".join(named)]


def run(model, option):
    command = [os.environ["PROGRAM"], option]
    result = subprocess.run(command, input=model.text, capture_output=True, text=True)
    assert result.stderr == "", result.stderr
    return result.returncode, result.stdout


def read_strength(model):
    """Checks all but the margins, and returns each row's cells by its cable, or "" for the whole."""
    exit_code, report = run(model, "--strength")
    title, table, *ending = report.removesuffix("\n").split("\n\n")
    unchecked = [name for member in model.members() if (name := member.split()[1]) not in model.capacities]
    assert title == "== Strength ==" and " \n" not in report
    assert ending == ([f"Not checked: {', '.join(unchecked)}"] if unchecked else [])

    headings, *lines = [re.split(r"  +", line[2:]) for line in table.splitlines()]
    cables = list(filter(is_cable, model.columns))
    assert headings == ["case", "verdict", "strength", "sure", "at best", "limited by"]
    assert [line[0] for line in lines] == ["whole", *(f"without {cable.split()[1]}" for cable in cables)]
    rows = dict(zip(["", *cables], [line[1:] for line in lines]))
    assert exit_code == (0 if rows[""][:2] == ["STANDS", "WITHIN"] else 1)

    _, summary = run(model, "--summary")
    verdicts = dict(re.findall(r"  (cable \S+) +([A-Z]+)", summary))
    verdicts[""] = {"stands": "STANDS", "balances": "MOVABLE", "falls": "FALLS"}[re.search(r"whole structure (\w+)", summary)[1]]
    assert {removed: row[0] for removed, row in rows.items()} == verdicts
    return rows
