#!/usr/bin/env python3
"""Checks that the order of a model's lines changes no answer, and doesn't cost much time.

It draws arches and roofs. An optional argument sets the number of each.
"""
import random
import re
import sys

from cable_models import arch, orders, roof
from program import run

MOST_SLOWDOWN = 4  # How many times as long as the quickest order the slowest may take.
NOISE = 1  # Seconds that it may take on top of that.


def with_a_few_capacities(lines, rng):
    """Only some members get one, since the sure factor takes a search for each."""
    for line in lines:
        yield line
        kind, name, *_ = line.split()
        if rng.random() > 0.2:
            continue
        if kind == "cable":
            yield f"capacity {name} {rng.randint(150, 300)}"
        elif kind == "bar":
            yield f"capacity {name} {rng.randint(400, 1200)} {rng.randint(400, 1200)}"


def table_rows(output):
    return sorted(sorted(line.replace(",", "").split()) for line in output.splitlines())


def verdicts_and_forces(report):
    """Leaves out the report's free choices, which are its relations, stresses and motions."""
    force = r"^  (\S.*?)  +(?:undetermined  |(?:tension|compression|slack|unloaded|reaction) .* = (.*))"
    sections = re.findall(r"^== (.*) ==\n((?:(?!==).*\n)*)", report, re.M)
    forces = {title: sorted(re.findall(force, body, re.M)) for title, body in sections}
    return forces, table_rows(report.split("== Summary ==")[1])


def check(name, lines, options, read):
    answers, seconds = [], {}
    for order, reordered in orders(lines).items():
        exit_code, output, seconds[order] = run("\n".join(reordered), *options, is_timed=True)
        answers.append((exit_code, read(output)))
    print(name, *options, {order: round(taken, 1) for order, taken in seconds.items()})
    assert all(answer == answers[0] for answer in answers), "the order changed an answer"
    assert max(seconds.values()) <= MOST_SLOWDOWN * min(seconds.values()) + NOISE, "the order cost too much"


for seed in range(int(sys.argv[1]) if sys.argv[1:] else 2):
    rng = random.Random(seed)
    panels, reach, joints = rng.randint(22, 28), rng.randint(2, 4), rng.randint(20, 34)
    is_circular = seed % 2 == 1
    for name, model in [
        (f"arch({panels}, {reach}, {is_circular})", arch(panels, reach, is_circular)),
        (f"roof({joints})", roof(joints)),
    ]:
        lines = list(with_a_few_capacities(model, rng))
        check(name, lines, [], verdicts_and_forces)
        check(name, lines, ["--peak"], table_rows)
        check(name, lines, ["--strength"], table_rows)
