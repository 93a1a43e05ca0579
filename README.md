# struts: cable and strut forces

Solves a pin-jointed structure's equilibrium in exact fractions, in a plane or in space, and then
again with each cable removed. It prints tensions and compressions, forces that equilibrium can't
determine, locked-in stresses, free motions, and the bars and cables that can't be removed.

    stet build -o tmp/struts
    tmp/struts examples/canopy.txt
    tmp/struts --summary examples/mast.txt

The last command prints:

    == Summary ==

    The whole structure stands.

    With one member removed at a time:
      bar mast     FALLS    can't be removed
      cable north  MOVABLE  the rest balances, but can move
      cable east   STANDS   the rest holds its shape
      cable south  MOVABLE  the rest balances, but can move
      cable west   FALLS    can't be removed

With no file, it reads standard input. It exits with 0 if the whole structure stands, 1 if that
falls or is movable, 2 if the command line is wrong or the model can't be read, and 3 if the report
can't be written. If the report's reader stops early, as `head` does, it exits quietly with 141. Any
other code means that it crashed or ran out of memory, and says nothing about the structure.

## Writing a model

| Line | Meaning |
|-|-|
| `joint NAME X Y [Z]` | A pin joint. All joints have two coordinates, or all have three. |
| `support JOINT [AXIS...]` | Holds the joint along the axes `x`, `y` or `z`, or along all if none is named. |
| `bar NAME JOINT JOINT` | A member that can pull or push. |
| `cable NAME JOINT JOINT` | A member that can only pull. |
| `load JOINT X Y [Z]` | A force on the joint. Several on one joint add up. |
| `capacity MEMBER PULL [PUSH]` | The greatest force that the member may carry, above zero. A bar needs both numbers, and a cable takes only PULL. |

Numbers look like `3`, `-2.5` or `7/3`, in any consistent units. Lines may come in any order, and
`#` begins a comment. Members weigh nothing, so enter their weight as loads. For a roller on a
slope, use a bar to a supported joint. There are three models in examples/.

## Reading the report

| Verdict | Meaning |
|-|-|
| STANDS | The loads balance with no cable pushing, and no joint can move freely. |
| MOVABLE | The loads balance with no cable pushing, but some small motion stretches nothing and lifts no load. |
| FALLS | The loads can't balance in this shape, or only if a cable pushes. The report shows a motion that they drive. |

Each member has a force and an exact `q`, which is that force divided by its length. Here is a line
for the canopy without its lower cable, and then two for the whole canopy:

    cable upper      tension       13.6  q = 8/5

    cable lower      undetermined         q = 4 - 5/2 * q(upper)
    cable upper      undetermined         depends on stiffness

An undetermined force has no value, only its exact relation to the others. A locked-in stress is a
set of forces that balance with no load. Any mix of them may be present, so long as no cable pushes.

This is equilibrium in the shape that you entered. It says nothing of strength, buckling or sag, and
it assumes that no cable has spare length. A movable case may be stable, like a hanging weight, or
not, like a pole on its tip. One that falls might come to rest in another shape. Coordinates are
taken exactly, so rounding `1/3` to `0.333` can hide a mechanism, or turn it into huge forces.

There's no limit on size, but exact numbers grow. On four cores, a regular truss of 500 members took
8 seconds. An irregular tower took 8 seconds at 160 members, and a minute and 1.2 GB at 240. Such
reports have very long lines, so use `--summary` or `less -S`. Memory also grows with the square of the
number of joints: 1,000 of them took 1 GB in a plane, even with no members.

## What's proved, checked and tested

The search for an answer isn't proved. It has to give evidence, which is **checked on every run**
against the joints' equations. If a check failed, the program would panic and print no report.
It's **proved** that an answer that passes these checks is right in the ways below. Forces *hold* a
case if they balance each joint exactly, with no cable pushing and nothing in the removed member.

Verdicts (src/analysis.stet, src/survey.stet and src/main.stet):

- A case falls just if no forces hold it. Otherwise it's movable if it has a free motion, and stands
  if it has none.
- The summary is written from the whole structure's verdict, and from a list that has each bar and
  cable once, with the verdict for the structure without it. Each section is written from the answer
  for its own case.
- Apart from `--help`, exit code 0 means that the whole structure stands, and 1 that it doesn't. Both
  mean that the whole report was printed.

Forces (src/outcome.stet and src/relations.stet):

- A `q` or a reaction that's given a value has that value in all forces that hold the case. A cable's
  is never negative.
- One that's undetermined has different values in two sets of forces that hold the case.
- Whatever values you choose for the members that "depend on stiffness", the relations give forces
  that balance each joint exactly. It's for you to choose values that leave no cable pushing.
- All forces that hold the case meet the relations, so no locked-in stress is left out.
- Each locked-in stress balances with no load. It has 1 in its own member that "depends on stiffness",
  0 in the other such members, and nothing in a slack cable or any other determined element.

Motions (src/outcome.stet and src/mechanisms.stet):

- Each motion is free, moves some joint, and names just the cables that it slackens.
- In a case that falls, the loads drive the motion. If it names no cable, no forces balance the loads.
  Otherwise some forces do, and in all of them one of the named cables pushes. That needn't be the
  shortest such list of cables, or the only one.
- In a movable case, every motion in which the members keep their lengths and the supports hold is a
  mix of the two-way motions, and none of those is a mix of the others.
- Each slack cable slackens in some one-way motion. Those are only examples.

The proofs begin with the structure that was read, and end with the values that the report is written
from. The rest is **only tested**:

- that the search always ends, with evidence that passes
- reading the model, and refusing a bad one
- writing the report: its words, names, relations and decimals, the scale of each motion, and that each
  cable gets a section

Three scripts in test/, which need python3, read back every section of the printed reports, and check
them with separate, plain statics. A bar's removal has no section, so they check its verdict by running
the model without that bar.

| Script | Models | Bars' verdicts |
|-|-|-|
| read_back.py | 300 random ones of up to 5 joints, and 30 of 7 to 12 | all |
| bridge.py | four stayed bridges, of 36 to 84 members | all in two, and every eleventh in the others |
| large.py | an irregular tower in space, of 96 members | four |
