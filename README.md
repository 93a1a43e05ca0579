# struts: cable and strut forces

Solves a pin-jointed structure's equilibrium in exact fractions, in a plane or in space, and then
again with each cable removed. It prints tensions and compressions, forces that equilibrium can't
determine, locked-in stresses, free motions, and the bars and cables that can't be removed.

    stet build -o tmp/struts
    tmp/struts examples/canopy.txt
    tmp/struts --summary examples/mast.txt

The last command prints:

    == Summary ==

    The whole structure stands.

    With one member removed at a time:
      bar mast     FALLS    can't be removed
      cable north  MOVABLE  the rest balances, but can move
      cable east   STANDS   the rest holds its shape
      cable south  MOVABLE  the rest balances, but can move
      cable west   FALLS    can't be removed

With no file, it reads standard input. It exits with 0 if the whole structure stands, 1 if that
falls or is movable, 2 if the model can't be read, and 3 if the report can't be written.

## Writing a model

| Line | Meaning |
|-|-|
| `joint NAME X Y [Z]` | A pin joint. All joints have two coordinates, or all have three. |
| `support JOINT [AXIS...]` | Holds the joint along the axes `x`, `y` or `z`, or along all if none is named. |
| `bar NAME JOINT JOINT` | A member that can pull or push. |
| `cable NAME JOINT JOINT` | A member that can only pull. |
| `load JOINT X Y [Z]` | A force on the joint. Several on one joint add up. |

Numbers look like `3`, `-2.5` or `7/3`, in any consistent units. Lines may come in any order, and
`#` begins a comment. Members weigh nothing, so enter their weight as loads. For a roller on a
slope, use a bar to a supported joint. There are three models in examples/.

## Reading the report

| Verdict | Meaning |
|-|-|
| STANDS | The loads balance with no cable pushing, and no joint can move freely. |
| MOVABLE | The loads balance with no cable pushing, but some small motion stretches nothing and lifts no load. |
| FALLS | The loads can't balance in this shape, or only if a cable pushes. The report shows a motion that they drive. |

Each member has a force and an exact `q`, which is that force divided by its length. Here is a line
for the canopy without its lower cable, and then two for the whole canopy:

    cable upper      tension       13.6  q = 8/5

    cable lower      undetermined         q = 4 - 5/2 * q(upper)
    cable upper      undetermined         depends on stiffness

An undetermined force has no value, only its exact relation to the others. A locked-in stress is a
set of forces that balance with no load. Any mix of them may be present, so long as no cable pushes.

This is equilibrium in the shape that you entered. It says nothing of strength, buckling or sag, and
it assumes that no cable has spare length. A movable case may be stable, like a hanging weight, or
not, like a pole on its tip. One that falls might come to rest in another shape. Coordinates are
taken exactly, so rounding `1/3` to `0.333` can hide a mechanism, or turn it into huge forces.

There's no limit on size, but exact numbers grow. On four cores, a regular truss of 500 members took
8 seconds. An irregular tower took 8 seconds at 160 members, and a minute and 1.2 GB at 240. Such
reports have very long lines, so use `--summary` or `less -S`.

## What's proved, checked and tested

The search for an answer isn't proved. It has to give evidence, which is **checked on every run**
against the joints' equations. If a check failed, the program would panic and print no report.
It's **proved** that an answer that passes these checks is right in these ways:

- In a case that stands or is movable, there are forces that balance each joint exactly, with no
  cable pushing and nothing in the removed member.
- A `q` or a reaction that's given a value has that value in every such set of forces.
- One that's undetermined has different values in two such sets.
- In a case that falls, there are no such forces.
- A case that stands has no free motion, and each motion that's given is free.
- Each locked-in stress balances with no load.

Those claims are on `Analysis.solve`, in src/analysis.stet. The rest is **only tested**:

- that the search always ends, with evidence that passes
- that no locked-in stress or two-way motion is left out
- which cables are named as pushing or slackening
- reading the model, and writing the report with its relations and decimals

test/read_back.py checks the printed reports for random models against a separate, plain solver.
