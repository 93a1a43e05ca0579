"""Runs the built program with --strength or --peak, and reads back its table."""
import re

from plain_peak import plain_peak
from plain_statics import is_cable
from program import run
from report_check import check_decimal

WHOLE_VERDICTS = {"stands": "STANDS", "balances": "MOVABLE", "falls": "FALLS"}


def read_table(model, option, title, headings, cases):
    """Checks the table's layout, and its verdicts against the summary's.

    A case is the cable that's out, or "" for the whole structure. It returns each row's cells by its
    case, the paragraphs below the table, the exit code, and the exit code of --summary.
    """
    exit_code, report, _ = run(model.text, option)
    first, table, *ending = report.removesuffix("\n").split("\n\n")
    assert first == f"== {title} ==" and " \n" not in report

    top, *lines = [re.split(r"  +", line[2:]) for line in table.splitlines()]
    assert top == ["case", "verdict", *headings]
    assert [line[0] for line in lines] == [f"without {case.split()[1]}" if case else "whole" for case in cases]
    rows = dict(zip(cases, [line[1:] for line in lines]))

    summary_code, summary, _ = run(model.text, "--summary")
    verdicts = dict(re.findall(r"  (cable \S+) +([A-Z]+)", summary))
    if "" in cases:
        verdicts[""] = WHOLE_VERDICTS[re.search(r"whole structure (\w+)", summary)[1]]
    assert {case: row[0] for case, row in rows.items()} == verdicts
    return rows, ending, exit_code, summary_code


def read_strength(model):
    """Checks all but the margins, and returns each row's cells by its cable, or "" for the whole."""
    cases = ["", *filter(is_cable, model.columns)]
    headings = ["strength", "sure", "at best", "limited by"]
    rows, ending, exit_code, _ = read_table(model, "--strength", "Strength", headings, cases)
    unchecked = [name for member in model.members() if (name := member.split()[1]) not in model.capacities]
    assert ending == ([f"Not checked: {', '.join(unchecked)}"] if unchecked else [])
    assert exit_code == (0 if rows[""][:2] == ["STANDS", "WITHIN"] else 1)
    return rows


def read_peaks(model):
    """Checks all but the peaks, and returns each row's cells by its cable."""
    cases = list(filter(is_cable, model.columns))
    rows, ending, exit_code, summary_code = read_table(model, "--peak", "Peak tension", ["tension", "in"], cases)
    assert ending == [] and exit_code == summary_code
    return rows


def check_peak_row(model, row):
    """Returns the kind of row that it is."""
    verdict, *cells = row
    peak = plain_peak(model)
    assert (verdict == "FALLS") == (peak == "FALLS")
    if peak in ["FALLS", "undetermined"]:
        assert cells == ([] if peak == "FALLS" else [peak])
        return peak
    square, names = peak
    if not names:
        assert cells == ["0"]
        return "slack"
    check_decimal(cells[0], 1, square)
    assert cells[1:] == [", ".join(names)]
    return "tie" if names[1:] else "one cable"
