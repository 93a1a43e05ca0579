#!/usr/bin/env python3
"""Checks the strength of trussed bridges with 20 stays and 90 bars, which has to take under a minute."""
import random
import time

from plain_statics import Model, is_cable
from plain_strength import plain_margins
from table_check import read_strength

PANELS = 22


def bridge(supports):
    """A Warren truss hangs from two pylons, and no joint is quite in line with another."""
    rng = random.Random(1)

    def joint(name, x, y):
        return f"joint {name} {x + rng.randint(-300, 300) / 1000:.3f} {y + rng.randint(-300, 300) / 1000:.3f}"

    yield from supports
    yield "joint bank -6 0\nsupport bank\nbar link bank D0"
    for i in range(PANELS + 1):
        yield joint(f"D{i}", 10 * i, i * (PANELS - i) / 40)
        yield f"load D{i} 0 -{rng.randint(200, 300) / 10}"
        if i > 0:
            yield joint(f"U{i}", 10 * i - 5, -4)
            yield f"bar deck{i} D{i - 1} D{i}\nbar fall{i} D{i - 1} U{i}\nbar rise{i} U{i} D{i}"
        if i > 1:
            yield f"bar chord{i} U{i - 1} U{i}"
    for p in [5, 17]:
        yield joint(f"F{p}", 10 * p, -12)
        yield joint(f"T{p}", 10 * p, 40)
        yield f"support F{p}\nbar pylon{p} F{p} T{p}"
        for i in range(p - 5, p + 6):
            if i != p:
                yield f"cable stay{i} T{p} D{i}"


def with_every_capacity(lines):
    rng = random.Random(2)
    plain = Model("\n".join(lines))
    yield plain.text
    for member in plain.members():
        forces = [rng.randint(1500, 3000) / 10] if is_cable(member) else rng.sample(range(400, 1200), 2)
        yield f"capacity {member.split()[1]} {' '.join(map(str, forces))}"


def row_without_end_stay(supports):
    model = Model("\n".join(with_every_capacity(bridge(supports))))
    assert len(model.bars()) == 90 and len(model.members()) == 110
    start = time.monotonic()
    rows = read_strength(model)
    assert time.monotonic() - start < 60
    return model.without("cable stay0"), rows["cable stay0"]


# With no pier, the stays can't be tightened against anything, so there's a sure factor to find.
model, row = row_without_end_stay([])
assert row[1:] == plain_margins(model) and row[2] != "none"

# These margins came from plain_margins too, which takes about half a minute for each.
_, row = row_without_end_stay(["support D0 y", "support D22 y"])
assert row[1:] == ["DEPENDS", "none", "2.383", "deck12, pylon5, pylon17"]
_, row = row_without_end_stay(["support T5", "support T17"])
assert row[1:] == ["DEPENDS", "none", "4.169", "link, chord5, stay1, stay2, stay3"]
