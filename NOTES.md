# Notes

## Open questions
None.

## Rules that must always hold
1. In every solution that I'm shown, the forces at each joint balance exactly. Where it has relations,
   that's so whatever values I put into them.
2. A case that needs a cable to push is never shown as standing.
3. A force that depends on stiffness is labeled undetermined, and is given no value.
4. A force that equilibrium does settle is never labeled undetermined.
5. I'm only told that a case falls, or that a member can't be removed, if no forces could hold it.
6. A structure that can move freely is never shown as standing, and each motion that I'm shown is real.
7. No locked-in stress that could be present is left out: each is a mix of those that are listed.
8. No mechanism is left out. The two-way motions that are listed are independent, and every other is a
   mix of them.
9. The loads drive the motion that's shown for a case that falls. Cables are only named as having to
   push if pushing would balance the loads.
10. Each verdict is shown with its own member, and a model only exits with 0 if the whole of it stands.
11. No line of my model is quietly skipped. Each is read, or the model is refused.
12. A case is never shown as WITHIN if any forces that hold it would overload a member, and never as
    OVERLOADED if some keep within every limit.
13. Neither factor, "sure" or "at best", is ever overstated, and neither is short by 0.001 or more of
    what the limits allow.
14. No margin relies on a pushing cable, or on the cable that's out.
15. Each row of the peak table is about its own case, and never names the cable that's out.
16. A peak tension is only given a value if it's the largest in all forces that hold the case, and it's
    only labeled undetermined if it differs between two of them.
17. The order of my lines changes no verdict, determined force, margin or peak, nor which members a
    table names.
18. "limited by" names just the members that carry at least 0.999999 of one of their limits, in all
    forces that hold the case, within every limit, at the exact best factor.

## Other rules
- A case whose loads balance but which can move is MOVABLE, and is never called standing. That includes
  a tensegrity that prestress would stiffen.
- Each bar is taken out too, but that appears only in the summary.
- A force is determined if the equations and the rule that cables only pull together leave it one
  value, even if the equations alone don't.
- A cable is called slack only if no solution puts it in tension. Locked-in stresses that would need
  a force in a slack cable aren't listed, since none can be present.
- An unloaded structure stands if its cables could be tightened against each other to hold it still.
- The one-way motions are examples: each slack cable slackens in at least one.
- A motion lists only the joints that move, scaled so that the largest part along any axis is 1.
- Where several cables are named as having to push, at least one of them would, and perhaps not all.
- Which undetermined members say "depends on stiffness", and which get relations to those, is an
  arbitrary choice. They all depend on stiffness.
- Decimals have six significant digits, or all their whole digits if there are more. An exact one
  has no zeros at the end of its places.
- A name is any word without `#` or a control character, and case matters. Bars and cables share one
  set of names, and joints have another. Names are compared exactly as written, so two that only look
  the same are different.
- Lines end with LF or CR LF. Any other line break within a line, such as a lone CR, is refused even in
  a comment, since editors disagree on whether it begins a new line.
- Two members may join the same joints, and two joints may be at the same point. A member of no
  length, a repeated support and a model with no joints are refused.
- A capacity for a bar's push is written as a number above zero, like the one for its pull.
- Strength is judged by the limits on q alone. So where a limit was rounded down, a force that's a hair
  under its capacity may be over its limit.
- A cable that carries nothing isn't at a capacity, so "limited by" never names a slack one.
- A peak tension has a value even if some cables are undetermined, so long as none of those could ever
  carry more. One that could at most equal it isn't named under "in", since it needn't carry that much.
- An undetermined peak names no cable, even if the same one would always work hardest.
