#!/usr/bin/env python3
"""Checks the verdicts for network arches and cable roofs, each of which has to take under 30 seconds.

With the argument "all", it tries their lines in other orders too.
"""
import re
import sys

from cable_models import arch, orders, roof
from program import run

ORDERS = ["as written", "reversed", "sorted", "shuffled"] if sys.argv[1:] == ["all"] else ["as written"]


def check(model, exit_code, verdict_without):
    for order, lines in orders(model).items():
        if order not in ORDERS:
            continue
        members = [(kind, name) for kind, name, *_ in map(str.split, lines) if kind in ("bar", "cable")]
        for option, row, names in [
            ("--summary", r"  (?:bar|cable) (\S+) +([A-Z]+)", [name for _, name in members]),
            ("--peak", r"  without (\S+) +([A-Z]+)", [name for kind, name in members if kind == "cable"]),
        ]:
            code, output, seconds = run("\n".join(lines), option, is_timed=True)
            print(f"{len(members)} members, {order}, {option}: {seconds:.1f} s")
            assert code == exit_code
            assert re.findall(row, output) == [(name, verdict_without(name)) for name in names]


def check_arch(panels, movable):
    check(arch(panels), 0, lambda name: "MOVABLE" if name in movable else "STANDS" if name[0] == "h" else "FALLS")


def check_roof(joints, movable):
    check(roof(joints), 1, lambda name: "MOVABLE" if name in movable or name.startswith("skew") else "FALLS")


check_arch(30, "h1_4 h2_5 h3_6 h4_1 h26_29 h27_24 h28_25 h29_26".split())
check_roof(32, ["low8", "low24"])
check_arch(40, "h1_4 h2_5 h3_6 h4_1 h36_39 h37_34 h38_35 h39_36".split())
check_roof(56, ["low13", "low15", "low41", "low43"])
