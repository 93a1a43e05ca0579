"""Large models with many spare cables, and other orders for their lines."""
import random
from math import cos, pi, sin, sqrt


def arch(panels, reach=3, is_circular=False):
    """A tied arch with three crossed hangers at each joint. A circular one has a cambered deck."""

    def top(i):
        return f"A{i}" if i % panels else f"D{i}"

    half, rise = 2.5 * panels, 0.8 * panels
    radius = (half**2 + rise**2) / (2 * rise)
    yield from ["support D0", f"support D{panels} y"]
    for i in range(panels + 1):
        camber = 0.004 * i * (panels - i) if is_circular else 0
        yield from [f"joint D{i} {5 * i} {camber:.3f}", f"load D{i} 0 -20"]
    for i in range(1, panels):
        on_circle = sqrt(radius**2 - (5 * i - half) ** 2) - radius + rise
        yield f"joint A{i} {5 * i} {on_circle if is_circular else 0.08 * i * (panels - i):.3f}"
    for i in range(1, panels + 1):
        yield from [f"bar d{i} D{i - 1} D{i}", f"bar a{i} {top(i - 1)} {top(i)}"]
    for i in range(1, panels):
        yield from [f"cable h{i}_{j} A{i} D{j}" for j in (i - reach, i, i + reach) if 0 < j < panels]


def roof(joints):
    """An oval ring in space hangs from the rim, by three cables at each of its joints."""
    for i in range(joints):
        x, y, j = cos(2 * pi * i / joints), sin(2 * pi * i / joints), (i + 1) % joints
        rim = f"{60 * x:.3f} {45 * y:.3f}"
        yield from [f"joint U{i} {rim} 8", f"joint V{i} {rim} 0", f"joint I{i} {30 * x:.3f} {20 * y:.3f} 3"]
        yield from [f"support U{i}", f"support V{i}", f"load I{i} 0 0 -20"]
        yield from [f"cable up{i} U{i} I{i}", f"cable low{i} V{i} I{i}"]
        yield from [f"cable ring{i} I{i} I{j}", f"cable skew{i} U{j} I{i}"]


def orders(lines):
    lines = list(lines)
    shuffled = random.Random(1).sample(lines, len(lines))
    return {"as written": lines, "reversed": lines[::-1], "sorted": sorted(lines), "shuffled": shuffled}
