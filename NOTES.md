# Notes

## Open questions
None.

## Rules that must always hold
1. In every solution that I'm shown, the forces at each joint balance exactly. Where it has relations,
   that's so whatever values I put into them.
2. A case that needs a cable to push, or that can move freely, is never shown as standing.
3. A force has a value just if the equations, with the rule that cables only pull, leave it only one.
   Any other depends on stiffness, and is labeled undetermined.
4. I'm only told that a case falls, or that a member can't be removed, if no forces could hold it.
   Cables are only named as having to push if pushing would balance the loads.
5. Each motion that I'm shown is real, and the loads drive the one for a case that falls.
6. No locked-in stress that could be present is left out, and nor is any mechanism: each is a mix of
   those that are listed. The two-way motions that are listed are independent.
7. Each verdict and each row is about its own case. No margin or peak relies on a pushing cable or on
   the cable that's out, and no row names that cable as a result.
8. A model only exits with 0 if the whole of it stands.
9. No line of my model is quietly skipped. Each is read, or the model is refused.
10. A case is never shown as WITHIN if any forces that hold it would overload a member, and never as
    OVERLOADED if some keep within every limit.
11. Neither factor, "sure" or "at best", is ever overstated, and neither is short by 0.001 or more of
    what the limits allow.
12. "limited by" names just the members that carry at least 0.999999 of one of their limits, in all
    forces that hold the case, within every limit, at the exact best factor.
13. A peak tension is only given a value if it's the largest in all forces that hold the case, and it's
    only labeled undetermined if it differs between two of them.
14. The order of my lines changes no verdict, determined force, margin or peak, nor which members a
    table names.

## Other rules
- A tensegrity that has a mechanism is MOVABLE, even if prestress would stiffen it. But an unloaded
  structure stands if its cables could be tightened against each other to hold it still.
- A cable is called slack only if no solution puts it in tension. Locked-in stresses that would need
  a force in a slack cable aren't listed, since none can be present.
- A motion lists only the joints that move, scaled so that the largest part along any axis is 1.
- Decimals have six significant digits, or all their whole digits if there are more. An exact one
  has no zeros at the end of its places.
- A name is any word without `#` or a control character, and case matters. Bars and cables share one
  set of names, and joints have another. Names are compared exactly as written, so two that only look
  the same are different.
- Lines end with LF or CR LF. Any other line break within a line, such as a lone CR, is refused even in
  a comment, since editors disagree on whether it begins a new line.
- Two members may join the same joints, and two joints may be at the same point. A member of no
  length, a repeated support and a model with no joints are refused.
- Strength is judged by the limits on q alone. So where a limit was rounded down, a force that's a hair
  under its capacity may be over its limit.
