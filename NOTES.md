# Notes

## Open questions
- **Does a structure stand if its loads balance but it can move?** A hanging weight and a pole
  balanced on its tip are both like that, and equilibrium can't tell the safe one from the other.
  Such a case gets a verdict of its own, MOVABLE, and is never called standing. That includes a
  tensegrity that prestress would stiffen.
- **Are bars among the "members that can't be removed"?** The spec only repeats the solution for
  cables. Each bar is taken out too, but only its verdict is shown.

## Rules that must always hold
1. In every solution that I'm shown, the forces at each joint balance exactly.
2. A case that needs a cable to push is never shown as standing.
3. A force that depends on stiffness is labeled undetermined, and is given no value.
4. A force that equilibrium does settle is never labeled undetermined.
5. I'm only told that a case falls, or that a member can't be removed, if no forces could hold it.
6. A structure that can move freely is never shown as standing, and each motion that I'm shown is real.
