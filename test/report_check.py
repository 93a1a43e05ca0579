"""Runs the built program on a model, and checks what it prints against plain statics.

That covers the reading of a model and the writing of a report, which the proofs don't.
"""
import os
import re
import subprocess
from fractions import Fraction

from plain_statics import at_joint, dot, eliminate, is_balanced, is_cable, rank, vector


def table(paragraph):
    return [re.split(r"  +", line.strip()) for line in paragraph.splitlines()[2:]]


def read_sum(text):
    """Reads "q = 2 - 3 * q(m1)" as {None: 2, "m1": -3}."""
    terms = {}
    for term in text[4:].replace(" - ", " + -").split(" + "):
        sign, factor, member = re.fullmatch(r"(-?)([\d/]*)(?: \* )?(?:q\((\S+)\))?", term).groups()
        terms[member] = Fraction(sign + (factor or "1"))
    return terms


def check_decimal(text, value, square=1):
    written = Fraction(text.lstrip("~"))
    assert (written**2 == value**2 * square) != text.startswith("~")
    assert abs(written - value * square**0.5) <= abs(written) * 0.000005


def check_free_motion(model, heading, paragraph):
    motion = {}
    for joint, _, exact in table(paragraph):
        motion |= at_joint(joint, vector(exact[1:-1].split(", ")))
    slackened = re.findall(r"cable [\w.-]*\w", heading)
    for name, column in model.columns.items():
        assert dot(column, motion) > 0 if name in slackened else dot(column, motion) == 0
    return motion, slackened


def check_forces(model, paragraph):
    """Returns each element's force as a sum, and the slack cables."""
    sums, slack = {}, set()
    for name, state, *cells in table(paragraph):
        if state == "undetermined":
            (relation,) = cells
            is_redundant = relation == "depends on stiffness"
            sums[name] = {name.split()[1]: 1} if is_redundant else read_sum(relation)
            assert any(sums[name].keys() - {None})
            continue
        value = Fraction(cells[1][4:])
        sums[name] = {None: value}
        check_decimal(cells[0], value, model.squared_lengths[name])
        states = {
            "support": ["reaction"] * 3,
            "bar": ["compression", "unloaded", "tension"],
            "cable": [None, "slack", "tension"],
        }
        assert state == states[name.split()[0]][(value >= 0) + (value > 0)]
        if state == "slack":
            slack.add(name)
    assert sums.keys() == model.columns.keys()
    base = {name: terms.get(None, 0) for name, terms in sums.items()}
    assert is_balanced(model.columns, base, model.loads)
    return sums, slack


def check_solution(model, verdict, paragraphs):
    def headed(prefix):
        return [paragraph for paragraph in paragraphs if paragraph.startswith(prefix)]

    sums, slack = check_forces(model, headed("Forces")[0])

    # The relations and the locked-in stresses agree, balance, and leave nothing out.
    stresses = []
    for paragraph in headed("Locked-in"):
        stresses.append({name: Fraction(exact[4:]) for name, _, exact in table(paragraph)})
        assert is_balanced(model.columns, stresses[-1], {})
        for name, force, _ in table(paragraph):
            check_decimal(force, stresses[-1][name], model.squared_lengths[name])
    redundants = {member for terms in sums.values() for member in terms if member}
    for member in redundants:
        assert {name: terms[member] for name, terms in sums.items() if member in terms} in stresses
    engaged = [column for name, column in model.columns.items() if name not in slack]
    assert len(stresses) == len(redundants) == len(engaged) - rank(engaged)

    mechanisms, ever_slackened = [], set()
    for paragraph in headed("Free motion"):
        motion, slackened = check_free_motion(model, paragraph.splitlines()[0], paragraph)
        assert dot(motion, model.loads) == 0
        ever_slackened.update(slackened)
        if not slackened:
            mechanisms.append(motion)
    assert len(mechanisms) == rank(mechanisms) == len(model.rows) - rank(model.columns.values())
    assert ever_slackened == slack
    assert (verdict == "STANDS") == (not mechanisms and not slack)


def check_section(model, verdict, body):
    paragraphs = body.strip().split("\n\n")
    if verdict == "FALLS":
        motion, slackened = check_free_motion(model, *paragraphs)
        assert dot(motion, model.loads) > 0
        assert bool(slackened) == (eliminate(model.columns, model.loads)[1] is not None)
    else:
        check_solution(model, verdict, paragraphs)


def check_report(model):
    """Returns each case, as a model of its own, with its verdict. The whole structure is first."""
    run = subprocess.run([os.environ["PROGRAM"]], input=model.text, capture_output=True, text=True)
    assert run.stderr == "", run.stderr
    details, summary = run.stdout.split("== Summary ==")
    sections = re.findall(r"== (?:Whole structure|Without (.*)): (\w+) ==\n((?:(?!==).*\n)*)", details)
    verdicts = dict(re.findall(r"  (\w+ \S+) +([A-Z]+)", summary))
    assert list(verdicts) == model.members()
    assert [removed for removed, _, _ in sections] == ["", *filter(is_cable, model.columns)]
    verdicts[""] = sections[0][1]
    assert run.returncode == (0 if verdicts[""] == "STANDS" else 1)

    cases = {"": model} | {member: model.without(member) for member in model.members()}
    for removed, verdict, body in sections:
        assert verdict == verdicts[removed]
        check_section(cases[removed], verdict, body)
    return [(case, verdicts[removed]) for removed, case in cases.items()]
