#!/usr/bin/env python3
"""Reads back the reports for random models. An optional argument sets the number of models."""
import random
import sys
from collections import Counter
from fractions import Fraction

from plain_statics import Model, can_hold
from report_check import check_bar_verdict, check_report


def random_model(rng):
    """Joints on a small grid, where they often line up."""
    axes = "xyz"[: rng.choice([2, 2, 3])]
    joints = [f"J{i}" for i in range(rng.randint(2, 5))]

    def vector(denominator):
        return " ".join(str(Fraction(rng.randint(-2, 2), denominator)) for _ in axes)

    positions = {joint: vector(2) for joint in joints}
    lines = [f"joint {joint} {at}" for joint, at in positions.items()]
    lines += [f"load {joint} {vector(3)}" for joint in joints if rng.random() < 0.5]
    for joint in joints:
        is_pinned = rng.random() < 0.6
        lines += [f"support {joint} {axis}" for axis in axes if is_pinned or rng.random() < 0.2]
    for i in range(rng.randint(1, 7)):
        a, b = rng.sample(joints, 2)
        if positions[a] != positions[b]:
            lines.append(f"{rng.choice(['bar', 'cable', 'cable'])} m{i} {a} {b}")
    rng.shuffle(lines)
    return Model("\n".join(lines))


def main():
    seen = Counter()
    for seed in range(int(sys.argv[1]) if sys.argv[1:] else 300):
        model = random_model(random.Random(seed))
        try:
            verdicts = check_report(model)
            for bar in model.bars():
                check_bar_verdict(model, bar, verdicts[bar])
            for removed, verdict in verdicts.items():
                assert (verdict != "FALLS") == can_hold(model.without(removed))
                seen[verdict] += 1
        except Exception:
            print(f"The report is wrong for this model:\n{model.text}")
            raise
    assert seen.keys() == {"STANDS", "MOVABLE", "FALLS"}
    print(dict(seen))


main()
