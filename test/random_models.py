"""Random models, for the scripts to run the program on."""
from fractions import Fraction
from itertools import product

from plain_statics import Model


def random_model(rng):
    """Joints on a small grid, where they often line up."""
    axes = "xyz"[: rng.choice([2, 2, 3])]
    joints = [f"J{i}" for i in range(rng.randint(2, 5))]

    def vector(denominator):
        return " ".join(str(Fraction(rng.randint(-2, 2), denominator)) for _ in axes)

    positions = {joint: vector(2) for joint in joints}
    lines = [f"joint {joint} {at}" for joint, at in positions.items()]
    lines += [f"load {joint} {vector(3)}" for joint in joints if rng.random() < 0.5]
    for joint in joints:
        is_pinned = rng.random() < 0.6
        lines += [f"support {joint} {axis}" for axis in axes if is_pinned or rng.random() < 0.2]
    for i in range(rng.randint(1, 7)):
        a, b = rng.sample(joints, 2)
        if positions[a] != positions[b]:
            lines.append(f"{rng.choice(['bar', 'cable', 'cable'])} m{i} {a} {b}")
    rng.shuffle(lines)
    return Model("\n".join(lines))


def random_frame(rng):
    """Each joint is tied to a few earlier ones, so that large frames don't just fall."""
    axes = "xyz"[: rng.choice([2, 2, 3])]
    grid = list(product(["-1.5", "0", "3/2", "+3"], repeat=len(axes)))
    lines, load_chance = [], rng.choice([0, 0.1, 0.3])
    for i, position in enumerate(rng.sample(grid, rng.randint(7, 12))):
        lines.append(f"joint J{i} {' '.join(position)}")
        if i < len(axes):
            lines.append(f"support J{i}")
            continue
        for other in rng.sample(range(i), min(i, len(axes) + rng.randint(-1, 3))):
            lines.append(f"{rng.choice(['bar', 'bar', 'cable'])} m{other}-{i} J{other} J{i}")
        while rng.random() < load_chance:
            lines.append(f"load J{i} {' '.join(rng.choice(grid))}")
    rng.shuffle(lines)
    return Model("\n".join(lines))


def random_hanger(rng):
    """A beam hangs from cables that share its load. Most lengths are whole, so margins often tie."""
    count = rng.randint(1, 4)
    lines = ["support D0 x"]
    for i in range(count):
        lines += [f"joint D{i} {3 * i} 0", f"load D{i} 0 -{rng.randint(0, 2)}"]
        if i > 0:
            lines += [f"bar deck{i} D{i - 1} D{i}", f"joint U{i} {3 * i - 1.5} -2"]
            lines += [f"bar fall{i} D{i - 1} U{i}", f"bar rise{i} U{i} D{i}"]
        if i > 1 and rng.random() < 0.7:
            lines.append(f"bar chord{i} U{i - 1} U{i}")
    for i in range(rng.randint(2, 7)):
        joint = rng.randrange(count)
        lines += [f"joint T{i} {3 * (joint + rng.randint(-1, 1))} 4", f"support T{i}"]
        lines.append(f"cable stay{i} T{i} D{joint}")
    return Model("\n".join(lines))


def random_chain(rng):
    """Links in a straight line all carry the load, each in one member or shared among a few."""
    (dx, dy), load = rng.choice([(0, 1), (3, 4), (1, 1), (1, 2)]), rng.choice([1, 1, -1])
    lines, distance = ["joint J0 0 0", "support J0"], 0
    count = rng.randint(2, 4)
    for i in range(1, count + 1):
        distance += rng.randint(1, 7)
        lines.append(f"joint J{i} {dx * distance} {dy * distance}")
        for twin in range(rng.randint(1, 3)):
            kind = "bar" if load < 0 and twin == 0 else rng.choice(["bar", "cable", "cable"])
            lines.append(f"{kind} m{i}-{twin} J{i - 1} J{i}")
    lines.append(f"load J{count} {dx * load} {dy * load}")
    return Model("\n".join(lines))
