"""Statics done plainly, for the scripts to check reports with. It shares nothing with the program.

A vector is a dict that may leave out its zeros. Loads and motions are keyed by (joint, axis), and
forces by an element's name as the report gives it.
"""
from collections import Counter
from fractions import Fraction
from itertools import combinations


class Model:
    """Reads a valid model. An element's column is what one unit of its unknown does to the joints."""

    def __init__(self, text):
        lines = [words for line in text.splitlines() if (words := line.split("#")[0].split())]
        positions = {name: vector(rest) for kind, name, *rest in lines if kind == "joint"}
        self.text = text
        self.rows = [(joint, axis) for joint, position in positions.items() for axis in position]
        self.loads, self.columns, self.squared_lengths = Counter(), {}, {}
        self.capacities = {}
        for kind, name, *rest in lines:
            if kind == "load":
                self.loads.update(at_joint(name, vector(rest)))
            elif kind == "support":
                for axis in rest or positions[name]:
                    self.add(f"support {name} {axis}", {(name, axis): 1}, 1)
            elif kind == "capacity":
                self.capacities[name] = list(map(Fraction, rest))
            elif kind != "joint":
                a, b = rest
                span = {axis: end - positions[a][axis] for axis, end in positions[b].items()}
                back = {axis: -part for axis, part in span.items()}
                self.add(f"{kind} {name}", at_joint(a, span) | at_joint(b, back), dot(span, span))

    def add(self, name, column, squared_length):
        self.columns[name], self.squared_lengths[name] = column, squared_length

    def members(self):
        return [name for name in self.columns if not name.startswith("support")]

    def bars(self):
        return [name for name in self.columns if name.startswith("bar")]

    def balance(self, load_factor=None):
        """For each row, the sum that has to be zero. Its load is the constant, under None, unless
        `load_factor` names an unknown that multiplies the loads.
        """
        return [
            {name: column[row] for name, column in self.columns.items() if row in column}
            | {load_factor: self.loads[row]}
            for row in self.rows
        ]

    def without(self, member):
        kept = [line for line in self.text.splitlines() if line.split()[:2] != member.split()]
        return Model("\n".join(kept))


def vector(words):
    return dict(zip("xyz", map(Fraction, words)))


def at_joint(joint, parts):
    return {(joint, axis): part for axis, part in parts.items()}


def dot(a, b):
    return sum(part * b[key] for key, part in a.items() if key in b)


def is_cable(name):
    return name.startswith("cable")


def is_balanced(columns, forces, loads):
    net = Counter(loads)
    for name, force in forces.items():
        net.update({row: part * force for row, part in columns[name].items()})
    return not any(net.values())


def eliminate(columns, loads):
    """Returns the rank, and some forces that balance the loads, or None if there are none."""
    vectors = [*columns.values(), loads]
    rows = [[Fraction(v.get(key, 0)) for v in vectors] for key in sorted(set().union(*vectors))]
    solved = []
    for k, name in enumerate(columns):
        top = len(solved)
        found = next((i for i in range(top, len(rows)) if rows[i][k]), None)
        if found is None:
            continue
        pivot = rows.pop(found)
        pivot = [x / pivot[k] for x in pivot]
        rows = [subtract(row, row[k], pivot) for row in rows]
        rows.insert(top, pivot)
        solved.append(name)
    if any(row[-1] for row in rows[len(solved) :]):
        return len(solved), None
    return len(solved), {name: -row[-1] for name, row in zip(solved, rows)}


def subtract(row, factor, other):
    return [x - factor * y if y else x for x, y in zip(row, other)] if factor else row


def rank(vectors):
    return eliminate(dict(enumerate(vectors)), {})[0]


def can_hold(model):
    """If any forces hold the loads, some set of cables does so with no redundancy. Try them all."""
    cables = list(filter(is_cable, model.columns))
    for count in range(len(cables) + 1):
        for chosen in combinations(cables, count):
            used = {n: c for n, c in model.columns.items() if n in chosen or not is_cable(n)}
            forces = eliminate(used, model.loads)[1]
            if forces is not None and all(forces.get(cable, 0) >= 0 for cable in chosen):
                return True
    return False


def can_all_be_positive(sums):
    """Whether some values of their variables make every one of these sums positive.

    This is the simplex method with Bland's rule, on `sum - surplus == 1`, where each variable is
    the difference of two that aren't negative.
    """
    variables = [(name, sign) for name in sorted(set().union(*sums)) for sign in (1, -1)]
    rows = [
        [Fraction(-sign * terms.get(name, 0)) for name, sign in variables]
        + [Fraction(i == j) for j in range(len(sums))]
        + [-1]
        for i, terms in enumerate(sums)
    ]
    solved = dict(enumerate(rows, start=len(variables)))
    while negative := [k for k, row in solved.items() if row[-1] < 0]:
        pivot = solved.pop(min(negative))
        entering = next((k for k, x in enumerate(pivot[:-1]) if x < 0), None)
        if entering is None:
            return False
        pivot = [x / pivot[entering] for x in pivot]
        solved = {k: subtract(row, row[entering], pivot) for k, row in solved.items()}
        solved[entering] = pivot

    values = Counter()
    for k, (name, sign) in enumerate(variables):
        if k in solved:
            values[name] += sign * solved[k][-1]
    return all(dot(terms, values) > 0 for terms in sums)
