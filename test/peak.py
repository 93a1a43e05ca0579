#!/usr/bin/env python3
"""Checks the peak table for random models. An optional argument sets the number of models."""
import random
import sys
from collections import Counter

from plain_statics import Model, is_cable
from random_models import random_frame, random_hanger, random_model
from table_check import check_peak_row, read_peaks


def with_lamp(model, weight):
    """The lamp's cord is determined, and the other cables may or may not be able to carry more."""
    lamp = "joint roof 0 9\njoint lamp 0 7\nsupport roof\nsupport lamp x\ncable cord roof lamp"
    return Model(f"{model.text}\n{lamp}\nload lamp 0 -{weight}")


def random_lit_hanger(rng):
    return with_lamp(random_hanger(rng), rng.choice(["1", "5/4", "2", "5/2", "4", "10"]))


count = int(sys.argv[1]) if sys.argv[1:] else 160
seen = Counter()
for make_model, share in [(random_model, 1), (random_hanger, 4), (random_lit_hanger, 2), (random_frame, 10)]:
    for seed in range(count // share):
        model = make_model(random.Random(seed))
        if not any(map(is_cable, model.columns)):
            continue
        try:
            seen.update(check_peak_row(model.without(cable), row) for cable, row in read_peaks(model).items())
        except Exception:
            print(f"The table is wrong for this model:\n{model.text}")
            raise

assert seen.keys() == {"FALLS", "undetermined", "slack", "tie", "one cable"}
print(dict(seen))
