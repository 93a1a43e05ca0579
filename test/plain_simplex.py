"""Linear programs, solved plainly in fractions. It shares nothing with the program."""
from fractions import Fraction
from math import inf


class Region:
    """The values that make each equation's sum zero, where only the `free` ones may be negative.

    A sum is a dict with its constant under None. This is the simplex method, with Bland's rule.
    """

    def __init__(self, equations, free):
        self.free, self.solved, self.is_empty = set(free), {}, False
        for equation in equations:
            terms = self.substituted(equation)
            if names := terms.keys() - {None}:
                self.solve(terms, min(names, key=lambda name: (name not in free, name)))
            elif terms:
                self.is_empty = True
        for name in sorted(self.free):
            if name not in self.solved and (rows := [r for r in self.bounded() if name in self.solved[r]]):
                self.swap(rows[0], name)
        while negative := [name for name in self.bounded() if self.solved[name].get(None, 0) < 0]:
            rising = [name for name, x in self.solved[negative[0]].items() if x > 0]
            if not rising:
                self.is_empty = True
                break
            self.swap(negative[0], min(rising))

    def bounded(self):
        return sorted(self.solved.keys() - self.free)

    def substituted(self, terms):
        total = {}
        for name, factor in terms.items():
            for other, x in self.solved.get(name, {name: 1}).items():
                total[other] = total.get(other, 0) + factor * x
        return {name: Fraction(x) for name, x in total.items() if x}

    def solve(self, terms, name):
        self.solved[name] = {other: -x / terms[name] for other, x in terms.items() if other != name}
        self.solved = {k: self.substituted(row) if name in row else row for k, row in self.solved.items()}

    def swap(self, leaving, entering):
        self.solve(self.solved.pop(leaving) | {leaving: -1}, entering)

    def greatest(self, objective):
        while True:
            terms = self.substituted(objective)
            if terms.keys() & self.free:
                return inf
            rising = [name for name, x in terms.items() if name and x > 0]
            if not rising:
                return terms.get(None, 0)
            entering = min(rising)
            rows = [(name, self.solved[name]) for name in self.bounded()]
            stops = [(-row.get(None, 0) / row[entering], name) for name, row in rows if row.get(entering, 0) < 0]
            if not stops:
                return inf
            self.swap(min(stops)[1], entering)
