"""The peak table, worked out plainly from each cable's least and greatest force."""
import re

from plain_statics import is_cable
from plain_strength import Region, run
from report_check import check_decimal


def plain_peak(model):
    """Returns the square of the peak tension and the cables' names, or "FALLS" or "undetermined"."""
    balance = [
        {name: column[row] for name, column in model.columns.items() if row in column}
        | {None: model.loads[row]}
        for row in model.rows
    ]
    holding = Region(balance, [name for name in model.columns if not is_cable(name)])
    if holding.is_empty:
        return "FALLS"

    least, greatest = {}, {}
    for cable in filter(is_cable, model.columns):
        least[cable] = holding.greatest({cable: -1}) ** 2 * model.squared_lengths[cable]
        greatest[cable] = holding.greatest({cable: 1}) ** 2 * model.squared_lengths[cable]
    square = max(greatest.values(), default=0)
    if square == 0:
        return 0, []
    names = [cable.split()[1] for cable in least if least[cable] == square]
    return (square, names) if names else "undetermined"


def check_row(model, row):
    """Returns the kind of row that it is."""
    verdict, *cells = row
    peak = plain_peak(model)
    assert (verdict == "FALLS") == (peak == "FALLS")
    if peak in ["FALLS", "undetermined"]:
        assert cells == ([] if peak == "FALLS" else [peak])
        return peak
    square, names = peak
    if not names:
        assert cells == ["0"]
        return "slack"
    check_decimal(cells[0], 1, square)
    assert cells[1:] == [", ".join(names)]
    return "tie" if names[1:] else "one cable"


def read_peaks(model):
    """Checks all but the peaks, and returns each row's cells by its cable."""
    exit_code, report = run(model, "--peak")
    title, table = report.removesuffix("\n").split("\n\n")
    assert title == "== Peak tension ==" and " \n" not in report

    headings, *lines = [re.split(r"  +", line[2:]) for line in table.splitlines()]
    cables = list(filter(is_cable, model.columns))
    assert headings == ["case", "verdict", "tension", "in"]
    assert [line[0] for line in lines] == [f"without {cable.split()[1]}" for cable in cables]
    rows = dict(zip(cables, [line[1:] for line in lines]))

    summary_code, summary = run(model, "--summary")
    assert exit_code == summary_code
    assert {cable: row[0] for cable, row in rows.items()} == dict(re.findall(r"  (cable \S+) +([A-Z]+)", summary))
    return rows
