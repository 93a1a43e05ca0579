#!/usr/bin/env python3
"""Reads back the report for a tall lattice tower. An optional argument sets the number of stories."""
import random
import sys

from plain_statics import Model
from report_check import check_bar_verdict, check_report, read_report
from table_check import read_peaks

CORNERS = [(0, 0), (4, 0), (4, 4), (0, 4)]


def tower(stories):
    """Each story has 8 bars and 8 crossed cables, and no joint is quite in line with another."""
    rng = random.Random(1)
    for level in range(stories + 1):
        for corner, (x, y) in enumerate(CORNERS):
            here, beside = f"J{level}.{corner}", f"J{level}.{(corner + 1) % 4}"
            below, across = f"J{level - 1}.{corner}", f"J{level - 1}.{(corner + 1) % 4}"
            position = " ".join(f"{100 * n + rng.randint(-9, 9)}/100" for n in (x, y, 3 * level))
            yield f"joint {here} {position}"
            if level == 0:
                yield f"support {here}"
                continue
            yield f"load {here} 0.3 0.1 -10"
            yield f"bar leg-{here} {here} {below}"
            yield f"bar ring-{here} {here} {beside}"
            yield f"cable down-{here} {here} {across}"
            yield f"cable up-{here} {below} {beside}"


stories = int(sys.argv[1]) if sys.argv[1:] else 6
model = Model("\n".join(tower(stories)))
verdicts = check_report(model)
assert verdicts[""] == "STANDS"

# Each bar takes a run of its own, so these are just a leg and a ring at the foot and at the top.
for bar in model.bars()[:2] + model.bars()[-2:]:
    check_bar_verdict(model, bar, verdicts[bar])

# A story adds 16 members and 12 equations.
_, ((_, _, whole), *removals), _ = read_report(model)
assert len(removals) == 8 * stories and whole.count("Locked-in stress") == 4 * stories

# Unless it falls, the crossed cables in the other stories can still be tightened against the bars.
for cable, row in read_peaks(model).items():
    assert row == (["FALLS"] if verdicts[cable] == "FALLS" else ["STANDS", "undetermined"])
