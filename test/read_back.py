#!/usr/bin/env python3
"""Runs the built program on random models, and checks what it prints against plain statics.

It shares nothing with the program, so it also covers the reading of a model and the writing of a
report, which the proofs don't. An optional argument sets the number of models.
"""
import os
import random
import re
import subprocess
import sys
from collections import Counter
from fractions import Fraction
from itertools import combinations


class Model:
    """Joints on a small grid, where they often line up. Elements are named as in the report."""

    def __init__(self, rng):
        axes = "xyz"[: rng.choice([2, 2, 3])]
        joints = [f"J{i}" for i in range(rng.randint(2, 5))]

        def vector(denominator):
            return [Fraction(rng.randint(-2, 2), denominator) for _ in axes]

        def column(forces):
            return [part for joint in joints for part in forces.get(joint, [0] * len(axes))]

        positions = {joint: vector(2) for joint in joints}
        loads = {joint: vector(3) for joint in joints if rng.random() < 0.5}
        lines = [f"joint {joint} {spaced(at)}" for joint, at in positions.items()]
        lines += [f"load {joint} {spaced(load)}" for joint, load in loads.items()]
        self.columns, self.squared_lengths = {}, {}
        for joint in joints:
            is_pinned = rng.random() < 0.6
            for axis in axes:
                if is_pinned or rng.random() < 0.2:
                    lines.append(f"support {joint} {axis}")
                    self.columns[lines[-1]] = column({joint: [int(a == axis) for a in axes]})
                    self.squared_lengths[lines[-1]] = 1
        for i in range(rng.randint(1, 7)):
            a, b = rng.sample(joints, 2)
            span = [end - start for start, end in zip(positions[a], positions[b])]
            if any(span):
                name = f"{rng.choice(['bar', 'cable', 'cable'])} m{i}"
                lines.append(f"{name} {a} {b}")
                self.columns[name] = column({a: span, b: [-part for part in span]})
                self.squared_lengths[name] = dot(span, span)
        rng.shuffle(lines)
        self.text, self.loads, self.column = "\n".join(lines), column(loads), column


def spaced(numbers):
    return " ".join(map(str, numbers))


def dot(a, b):
    return sum(x * y for x, y in zip(a, b))


def is_cable(name):
    return name.startswith("cable")


def eliminate(columns, loads):
    """Returns the rank, and some forces that balance the loads, or None if there are none."""
    rows = [[Fraction(x) for x in row] for row in zip(*columns.values(), loads)]
    solved = []
    for k, name in enumerate(columns):
        top = len(solved)
        found = next((i for i in range(top, len(rows)) if rows[i][k]), None)
        if found is None:
            continue
        pivot = rows.pop(found)
        pivot = [x / pivot[k] for x in pivot]
        rows = [[x - row[k] * p for x, p in zip(row, pivot)] if row[k] else row for row in rows]
        rows.insert(top, pivot)
        solved.append(name)
    if any(row[-1] for row in rows[len(solved) :]):
        return len(solved), None
    return len(solved), {name: -row[-1] for name, row in zip(solved, rows)}


def rank(vectors):
    vectors = list(vectors)
    return eliminate(dict(enumerate(vectors)), [0] * len(vectors[0]))[0] if vectors else 0


def can_hold(columns, loads):
    """If any forces hold the loads, some set of cables does so with no redundancy. Try them all."""
    cables = list(filter(is_cable, columns))
    for count in range(len(cables) + 1):
        for chosen in combinations(cables, count):
            used = {name: c for name, c in columns.items() if name in chosen or not is_cable(name)}
            forces = eliminate(used, loads)[1]
            if forces is not None and all(forces.get(cable, 0) >= 0 for cable in chosen):
                return True
    return False


def table(paragraph):
    return [re.split(r"  +", line.strip()) for line in paragraph.splitlines()[2:]]


def read_sum(text):
    """Reads "q = 2 - 3 * q(m1)" as {None: 2, "m1": -3}."""
    terms = {}
    for term in text[4:].replace(" - ", " + -").split(" + "):
        sign, factor, member = re.fullmatch(r"(-?)([\d/]*)(?: \* )?(?:q\((\w+)\))?", term).groups()
        terms[member] = Fraction(sign + (factor or "1"))
    return terms


def check_decimal(text, value, square=1):
    written = Fraction(text.lstrip("~"))
    assert (written**2 == value**2 * square) != text.startswith("~")
    assert abs(written - value * square**0.5) <= abs(written) * 0.000005


def check_balance(columns, forces, loads):
    for row, load in enumerate(loads):
        assert load + sum(columns[name][row] * force for name, force in forces.items()) == 0


def check_free_motion(model, columns, heading, paragraph):
    moves = {row[0]: [Fraction(x) for x in row[2][1:-1].split(", ")] for row in table(paragraph)}
    motion = model.column(moves)
    slackened = re.findall(r"cable m\d+", heading)
    for name, column in columns.items():
        assert dot(column, motion) > 0 if name in slackened else dot(column, motion) == 0
    return motion, slackened


def check_forces(model, columns, paragraph):
    """Returns each element's force as a sum, and the slack cables."""
    sums, slack = {}, set()
    for name, state, *cells in table(paragraph):
        if state == "undetermined":
            (relation,) = cells
            is_redundant = relation == "depends on stiffness"
            sums[name] = {name.split()[1]: 1} if is_redundant else read_sum(relation)
            assert any(sums[name].keys() - {None})
            continue
        value = Fraction(cells[1][4:])
        sums[name] = {None: value}
        check_decimal(cells[0], value, model.squared_lengths[name])
        states = {
            "support": ["reaction"] * 3,
            "bar": ["compression", "unloaded", "tension"],
            "cable": [None, "slack", "tension"],
        }
        assert state == states[name.split()[0]][(value >= 0) + (value > 0)]
        if state == "slack":
            slack.add(name)
    assert sums.keys() == columns.keys()
    check_balance(columns, {name: terms.get(None, 0) for name, terms in sums.items()}, model.loads)
    return sums, slack


def check_solution(model, columns, verdict, paragraphs):
    def headed(prefix):
        return [paragraph for paragraph in paragraphs if paragraph.startswith(prefix)]

    sums, slack = check_forces(model, columns, headed("Forces")[0])

    # The relations and the locked-in stresses agree, balance, and leave nothing out.
    stresses = []
    for paragraph in headed("Locked-in"):
        stresses.append({name: Fraction(exact[4:]) for name, _, exact in table(paragraph)})
        check_balance(columns, stresses[-1], [0] * len(model.loads))
        for name, force, _ in table(paragraph):
            check_decimal(force, stresses[-1][name], model.squared_lengths[name])
    redundants = {member for terms in sums.values() for member in terms if member}
    for member in redundants:
        assert {name: terms[member] for name, terms in sums.items() if member in terms} in stresses
    engaged = [column for name, column in columns.items() if name not in slack]
    assert len(stresses) == len(redundants) == len(engaged) - rank(engaged)

    mechanisms, ever_slackened = [], set()
    for paragraph in headed("Free motion"):
        motion, slackened = check_free_motion(model, columns, paragraph.splitlines()[0], paragraph)
        assert dot(motion, model.loads) == 0
        ever_slackened.update(slackened)
        if not slackened:
            mechanisms.append(motion)
    assert len(mechanisms) == rank(mechanisms) == len(model.loads) - rank(columns.values())
    assert ever_slackened == slack
    assert (verdict == "STANDS") == (not mechanisms and not slack)


def check_report(model, seen):
    run = subprocess.run([os.environ["PROGRAM"]], input=model.text, capture_output=True, text=True)
    assert run.stderr == "", run.stderr
    details, summary = run.stdout.split("== Summary ==")
    sections = re.findall(r"== (?:Whole structure|Without (.*)): (\w+) ==\n((?:(?!==).*\n)*)", details)
    verdicts = dict(re.findall(r"  (\w+ m\d+) +([A-Z]+)", summary))
    assert verdicts.keys() == {name for name in model.columns if not name.startswith("support")}
    assert {removed for removed, _, _ in sections} == {"", *filter(is_cable, model.columns)}
    verdicts[""] = sections[0][1]
    assert run.returncode == (0 if verdicts[""] == "STANDS" else 1)

    def without(removed):
        return {name: column for name, column in model.columns.items() if name != removed}

    for removed, verdict in verdicts.items():
        assert (verdict != "FALLS") == can_hold(without(removed), model.loads)
        seen[verdict] += 1
    for removed, verdict, body in sections:
        assert verdict == verdicts[removed]
        columns, paragraphs = without(removed), body.strip().split("\n\n")
        if verdict == "FALLS":
            motion, slackened = check_free_motion(model, columns, *paragraphs)
            assert dot(motion, model.loads) > 0
            assert bool(slackened) == (eliminate(columns, model.loads)[1] is not None)
        else:
            check_solution(model, columns, verdict, paragraphs)


def main():
    seen = Counter()
    for seed in range(int(sys.argv[1]) if sys.argv[1:] else 300):
        model = Model(random.Random(seed))
        try:
            check_report(model, seen)
        except Exception:
            print(f"The report is wrong for this model:\n{model.text}")
            raise
    assert seen.keys() == {"STANDS", "MOVABLE", "FALLS"}
    print(dict(seen))


main()
