#!/usr/bin/env python3
"""Reads back the reports for stayed bridges, in which nearly every force is a relation."""
from plain_statics import Model
from report_check import check_bar_verdict, check_report
from table_check import check_peak_row, read_peaks

PANELS = 16
PYLONS = [4, 12]


def bridge(is_trussed):
    """A cambered deck hangs from two pylons, each with a fan of stays and a backstay."""
    yield f"support D0\nsupport D{PANELS} y"
    for i in range(PANELS + 1):
        yield f"joint D{i} {10 * i} {i * (PANELS - i)}/40\nload D{i} 0 -{20 + i % 3}.5"
        if i > 0:
            yield f"bar deck{i} D{i - 1} D{i}"
        if i > 0 and is_trussed:
            yield f"joint U{i} {10 * i - 5} -3"
            yield f"bar fall{i} D{i - 1} U{i}\nbar rise{i} U{i} D{i}"
        if i > 1 and is_trussed:
            yield f"bar chord{i} U{i - 1} U{i}"
    for p in PYLONS:
        yield f"joint F{p} {10 * p} -12\njoint T{p} {10 * p} 27.5\nsupport F{p}"
        yield f"bar pylon{p} F{p} T{p}"
        for i in range(p - 4, p + 5):
            yield f"cable stay{p}-{i} T{p} D{i}"


for is_trussed, extra, expected in [
    (True, "", "STANDS"),
    (False, "", "STANDS"),
    (False, "load D6 0 900", "FALLS"),  # The stays could only resist this uplift by pushing.
    (True, "joint lamp 80 -1\ncable cord D8 lamp\nload lamp 0 -1", "MOVABLE"),
]:
    model = Model("\n".join([*bridge(is_trussed), extra]))
    verdicts = check_report(model)
    assert verdicts[""] == expected

    # Each bar takes a run of its own, so of a truss's many, this only tries every eleventh.
    for bar in model.bars()[:: 11 if is_trussed else 1]:
        check_bar_verdict(model, bar, verdicts[bar])

    # The plain linear programs are slow too, so this only tries every sixth row of the peak table.
    for cable, row in list(read_peaks(model).items())[::6]:
        check_peak_row(model.without(cable), row)
