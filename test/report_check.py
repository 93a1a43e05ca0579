"""Runs the built program on a model, and checks what it prints against plain statics.

That covers the reading of a model and the writing of a report, which the proofs don't.
"""
import re
from fractions import Fraction

from plain_statics import (
    at_joint, can_all_be_positive, dot, eliminate, is_balanced, is_cable, rank, vector,
)
from program import run

WHOLE_CONCLUSIONS = {
    "STANDS": "The whole structure stands.",
    "MOVABLE": "The whole structure balances its loads, but it can move.",
    "FALLS": "The whole structure falls, even before any member is removed.",
}
REMOVAL_CONCLUSIONS = {
    "STANDS": "the rest holds its shape",
    "MOVABLE": "the rest balances, but can move",
    "FALLS": "can't be removed",
}


def table(paragraph):
    return [re.split(r"  +", line.strip()) for line in paragraph.splitlines()[2:]]


def read_sum(text):
    """Reads "q = 2 - 3 * q(m1)" as {None: 2, "m1": -3}."""
    terms = {}
    for term in text[4:].replace(" - ", " + -").split(" + "):
        sign, factor, member = re.fullmatch(r"(-?)([\d/]*)(?: \* )?(?:q\((\S+)\))?", term).groups()
        terms[member] = Fraction(sign + (factor or "1"))
    return terms


def check_decimal(text, value, square=1):
    written = Fraction(text.lstrip("~"))
    assert (written**2 == value**2 * square) != text.startswith("~")
    assert abs(written - value * square**0.5) <= abs(written) * 0.000005


def check_free_motion(model, heading, paragraph):
    motion = {}
    for joint, rounded, exact in table(paragraph):
        parts = vector(exact[1:-1].split(", "))
        assert any(parts.values())
        for decimal, part in zip(rounded[1:-1].split(", "), parts.values(), strict=True):
            check_decimal(decimal, part)
        motion |= at_joint(joint, parts)
    assert motion.keys() <= set(model.rows) and max(map(abs, motion.values())) == 1
    slackened = re.findall(r"cable [\w.-]*\w", heading)
    assert slackened == [name for name in model.columns if name in slackened]
    for name, column in model.columns.items():
        assert dot(column, motion) > 0 if name in slackened else dot(column, motion) == 0
    return motion, slackened


def check_forces(model, paragraph):
    """Returns each element's force as a sum, and the slack cables."""
    sums, slack = {}, set()
    for name, state, *cells in table(paragraph):
        if state == "undetermined":
            (relation,) = cells
            is_redundant = relation == "depends on stiffness"
            sums[name] = {name.split()[1]: 1} if is_redundant else read_sum(relation)
            assert any(sums[name].keys() - {None})
            continue
        value = Fraction(cells[1][4:])
        sums[name] = {None: value}
        check_decimal(cells[0], value, model.squared_lengths[name])
        states = {
            "support": ["reaction"] * 3,
            "bar": ["compression", "unloaded", "tension"],
            "cable": [None, "slack", "tension"],
        }
        assert state == states[name.split()[0]][(value >= 0) + (value > 0)]
        if state == "slack":
            slack.add(name)
    assert sums.keys() == model.columns.keys()
    base = {name: terms.get(None, 0) for name, terms in sums.items()}
    assert is_balanced(model.columns, base, model.loads)
    return sums, slack


def check_cables_can_be_taut(sums, slack):
    """Then the redundant members are free to vary, so each relation's force really is undetermined.

    A cable whose constant is positive stays taut so long as they vary little enough.
    """
    cables = [terms for name, terms in sums.items() if is_cable(name) and name not in slack]
    assert all(terms.get(None, 0) >= 0 for terms in cables)
    assert can_all_be_positive([terms for terms in cables if None not in terms])


def check_solution(model, verdict, paragraphs):
    def headed(prefix):
        return [paragraph for paragraph in paragraphs if paragraph.startswith(prefix)]

    sums, slack = check_forces(model, headed("Forces")[0])
    check_cables_can_be_taut(sums, slack)

    # The relations and the locked-in stresses agree, balance, and leave nothing out.
    stresses = []
    for paragraph in headed("Locked-in"):
        stresses.append({name: Fraction(exact[4:]) for name, _, exact in table(paragraph)})
        assert is_balanced(model.columns, stresses[-1], {})
        for name, force, _ in table(paragraph):
            check_decimal(force, stresses[-1][name], model.squared_lengths[name])
    redundants = {member for terms in sums.values() for member in terms if member}
    for member in redundants:
        assert {name: terms[member] for name, terms in sums.items() if member in terms} in stresses
    engaged = [column for name, column in model.columns.items() if name not in slack]
    assert len(stresses) == len(redundants) == len(engaged) - rank(engaged)

    mechanisms, ever_slackened = [], set()
    for paragraph in headed("Free motion"):
        motion, slackened = check_free_motion(model, paragraph.splitlines()[0], paragraph)
        assert dot(motion, model.loads) == 0
        assert ("this way only" if slackened else "either way") in paragraph
        ever_slackened.update(slackened)
        if not slackened:
            mechanisms.append(motion)
    assert len(mechanisms) == rank(mechanisms) == len(model.rows) - rank(model.columns.values())
    assert ever_slackened == slack
    assert (verdict == "STANDS") == (not mechanisms and not slack)
    assert (verdict == "MOVABLE") == bool(headed("The loads balance, but the structure can move"))


def reason_for_falling(cables):
    """Of several cables, the motion only shows that some one of them would push."""
    if not cables:
        return "No forces can balance the loads in this shape."
    opening = "To balance the loads in this shape,"
    if len(cables) == 1:
        return f"{opening} {cables[0]} would have to push."
    return f"{opening} one of these would have to push: {', '.join(cables)}."


def check_section(model, verdict, body):
    paragraphs = body.strip().split("\n\n")
    if verdict == "FALLS":
        motion, slackened = check_free_motion(model, *paragraphs)
        assert dot(motion, model.loads) > 0
        assert bool(slackened) == (eliminate(model.columns, model.loads)[1] is not None)
        assert paragraphs[0] == reason_for_falling(slackened)
    else:
        check_solution(model, verdict, paragraphs)


def read_report(model, *options):
    """Returns the exit code, each section's removed member, verdict and text, and the summary."""
    exit_code, report, _ = run(model.text, *options)
    details, summary = report.split("== Summary ==\n\n")
    section = r"== (?:Whole structure|Without (.*)): (\w+) ==\n((?:(?!==).*\n)*)"
    return exit_code, re.findall(section, details), summary


def check_report(model):
    """Returns the verdict without each member. The whole structure's is under the empty name."""
    exit_code, sections, summary = read_report(model)
    assert read_report(model, "--summary") == (exit_code, [], summary)
    assert [removed for removed, _, _ in sections] == ["", *filter(is_cable, model.columns)]

    verdicts = {"": sections[0][1]}
    assert summary.startswith(WHOLE_CONCLUSIONS[verdicts[""]])
    assert exit_code == (0 if verdicts[""] == "STANDS" else 1)
    for member, verdict, conclusion in re.findall(r"  (\w+ \S+) +([A-Z]+) +(.*)", summary):
        assert member not in verdicts and conclusion == REMOVAL_CONCLUSIONS[verdict]
        verdicts[member] = verdict
    assert list(verdicts) == ["", *model.members()]

    for removed, verdict, body in sections:
        assert verdict == verdicts[removed]
        check_section(model.without(removed), verdict, body)
    return verdicts


def check_bar_verdict(model, bar, verdict):
    """A bar's removal has no section, so this gets one from a model that never had the bar."""
    smaller = model.without(bar)
    _, ((_, afresh, body), *_), _ = read_report(smaller)
    check_section(smaller, afresh, body)
    assert verdict == afresh
