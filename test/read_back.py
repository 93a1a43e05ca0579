#!/usr/bin/env python3
"""Reads back the reports for random models. An optional argument sets the number of models."""
import random
import sys
from collections import Counter

from plain_statics import can_hold
from random_models import random_frame, random_model
from report_check import check_bar_verdict, check_report


def check_models(make_model, count, is_small):
    seen = Counter()
    for seed in range(count):
        model = make_model(random.Random(seed))
        try:
            verdicts = check_report(model)
            for bar in model.bars():
                check_bar_verdict(model, bar, verdicts[bar])
            for removed, verdict in verdicts.items():
                if is_small:
                    assert (verdict != "FALLS") == can_hold(model.without(removed))
                seen[verdict] += 1
        except Exception:
            print(f"The report is wrong for this model:\n{model.text}")
            raise
    assert seen.keys() == {"STANDS", "MOVABLE", "FALLS"}
    print(dict(seen))


count = int(sys.argv[1]) if sys.argv[1:] else 300
check_models(random_model, count, is_small=True)
check_models(random_frame, count // 10, is_small=False)
