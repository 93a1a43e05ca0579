#!/usr/bin/env python3
"""Checks the strength table for random models. An optional argument sets the number of models."""
import random
import sys
from collections import Counter

from plain_statics import Model, is_cable
from plain_strength import plain_margins
from random_models import random_chain, random_frame, random_hanger, random_model
from table_check import read_strength

ROUND_FORCES = ["1", "2", "2", "5/2", "5", "10"]

# Members with these often miss their limits by about a millionth, or by exactly that.
CLOSE_FORCES = ["0.999999", "0.9999995", "1", "1", "1.0000005", "1.000002", "2", "2.000001"]


def with_capacities_from(model, rng, choices):
    """Gives some or all of the members forces from among the choices, and shuffles the lines."""
    chance = rng.choice([0.3, 0.8, 1])
    members = [member for member in model.members() if rng.random() < chance] or model.members()
    lines = model.text.splitlines()
    for member in members:
        forces = rng.choices(choices, k=1 if is_cable(member) else 2)
        lines.append(f"capacity {member.split()[1]} {' '.join(forces)}")
    rng.shuffle(lines)
    return Model("\n".join(lines))


count = int(sys.argv[1]) if sys.argv[1:] else 120
seen = Counter()
for make_model, share, choices in [
    (random_model, 1, ROUND_FORCES),
    (random_hanger, 2, ROUND_FORCES),
    (random_frame, 10, ROUND_FORCES),
    (random_hanger, 2, CLOSE_FORCES),
    (random_chain, 1, CLOSE_FORCES),
]:
    for seed in range(count // share):
        rng = random.Random(seed)
        model = with_capacities_from(make_model(rng), rng, choices)
        if not model.members():
            continue
        try:
            for removed, (verdict, *margins) in read_strength(model).items():
                assert margins == plain_margins(model.without(removed)), removed
                seen.update([verdict, *(cell for cell in margins[:3] if cell.isalpha())])
        except Exception:
            print(f"The table is wrong for this model:\n{model.text}")
            raise

assert seen.keys() == {"STANDS", "MOVABLE", "FALLS", "WITHIN", "DEPENDS", "OVERLOADED", "none", "unlimited"}
print(dict(seen))
