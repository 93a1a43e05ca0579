# struts: cable and strut forces

struts is a command for an engineer who plans to replace the cables of a structure, and wants a check
on a simplified model of it. You give it pin joints, supports, bars, cables and loads, in a plane or in
space. It solves the equilibrium in exact fractions, first for the whole structure and then with each
cable removed.

Its report gives the tensions and compressions, the forces that equilibrium can't determine, the
locked-in stresses, the free motions, and the bars and cables that can't be removed. It can also print
[the margin on the loads](#checking-strength) with each cable out, or
[the cable that then works hardest](#finding-the-hardest-working-cable). The last part of this page says
[what's proved and what's only tested](#whats-proved-checked-and-tested).

## Running it

Build the program from the top of this folder, and run the other commands on this page from there too.

    stet build -o tmp/struts

Here is a small model, and then its whole report.

    $ cat examples/bracket.txt
    # A boom that's hinged to a wall, and held up by one stay.
    joint foot 0 0
    joint top  0 3
    joint tip  4 0

    support foot
    support top

    bar   boom foot tip
    cable stay top  tip

    load tip 0 -10

    $ tmp/struts examples/bracket.txt
    Tension is positive. q is a member's force divided by its length, and R is a support's reaction.
    A number that begins with ~ is rounded, and all the others are exact.

    == Whole structure: STANDS ==

    Forces:
      element         state            force  exactly
      support foot x  reaction      ~13.3333  R = 40/3
      support foot y  reaction             0  R = 0
      support top x   reaction     ~-13.3333  R = -40/3
      support top y   reaction            10  R = 10
      bar boom        compression  ~-13.3333  q = -10/3
      cable stay      tension       ~16.6667  q = 10/3

    == Without cable stay: FALLS ==

    No forces can balance the loads in this shape.

    The loads drive this motion:
      joint  moves by  exactly
      tip    (0, -1)   (0, -1)

    == Summary ==

    The whole structure stands.

    With one member removed at a time:
      bar boom    FALLS  can't be removed
      cable stay  FALLS  can't be removed

The report has a section for the whole structure, and one for each cable that's taken out. Each bar is
taken out too, but that appears only in the summary. `--summary`, or `-s`, prints the summary alone.
Here it is for a guyed mast in space.

    $ tmp/struts --summary examples/mast.txt
    == Summary ==

    The whole structure stands.

    With one member removed at a time:
      bar mast     FALLS    can't be removed
      cable north  MOVABLE  the rest balances, but can move
      cable east   STANDS   the rest holds its shape
      cable south  MOVABLE  the rest balances, but can move
      cable west   FALLS    can't be removed

With no file, or with `-`, it reads standard input. It exits with 0 if the whole structure stands, 1 if
that falls or is movable, 2 if the command line is wrong or the model can't be read, and 3 if the report
can't be written. With `--strength`, 0 means that the whole structure is both STANDS and WITHIN, and
any other result gives 1.

If the report's reader stops early, as `head` does, it exits quietly with 141. Any other code means
that it crashed or ran out of memory, and says nothing about the structure.

## Writing a model

A model is a text file with lines of these kinds.

| Line | Meaning |
|-|-|
| `joint NAME X Y [Z]` | A pin joint. All joints have two coordinates, or all have three. |
| `support JOINT [AXIS...]` | Holds the joint along the axes `x`, `y` or `z`, or along all if none is named. |
| `bar NAME JOINT JOINT` | A member that can pull or push. |
| `cable NAME JOINT JOINT` | A member that can only pull. |
| `load JOINT X Y [Z]` | A force on the joint. Several on one joint add up. |
| `capacity MEMBER PULL [PUSH]` | The greatest force that the member may carry, above zero. A bar needs both numbers, and a cable takes only PULL. |

Numbers look like `3`, `-2.5` or `7/3`, in any consistent units. Lines may come in any order, and
`#` begins a comment. Members weigh nothing, so enter their weight as loads. For a roller on a
slope, use a bar to a supported joint.

## Reading the report

A *case* is the whole structure, or the structure with one member out. Each case gets one of three
verdicts.

| Verdict | Meaning |
|-|-|
| STANDS | The loads balance with no cable pushing, and no joint can move freely. |
| MOVABLE | The loads balance with no cable pushing, but some small motion stretches nothing and lifts no load. |
| FALLS | The loads can't balance in this shape, or only if a cable pushes. The report shows a motion that they drive. |

Each member has a force and an exact `q`, which is that force divided by its length. Where members can
share the load in more than one way, equilibrium alone doesn't settle their forces. That's so in this
canopy, whose boom hangs from two stays.

    $ tmp/struts examples/canopy.txt | head -n 27
    Tension is positive. q is a member's force divided by its length, and R is a support's reaction.
    A number that begins with ~ is rounded, and all the others are exact.

    == Whole structure: STANDS ==

    Forces:
      element          state         force  exactly
      support hinge x  undetermined         R = 16 - 6 * q(upper)
      support hinge y  reaction          0  R = 0
      support low x    undetermined         R = -16 + 10 * q(upper)
      support low y    undetermined         R = 12 - 15/2 * q(upper)
      support high x   undetermined         R = -4 * q(upper)
      support high y   undetermined         R = 15/2 * q(upper)
      bar boom         undetermined         q = -4 + 3/2 * q(upper)
      cable lower      undetermined         q = 4 - 5/2 * q(upper)
      cable upper      undetermined         depends on stiffness

    Locked-in stress 1, which may be added in any amount that leaves no cable pushing:
      element          added force  exactly
      support hinge x           -6  R = -6
      support low x             10  R = 10
      support low y           -7.5  R = -15/2
      support high x            -4  R = -4
      support high y           7.5  R = 15/2
      bar boom                   6  q = 3/2
      cable lower            -12.5  q = -5/2
      cable upper              8.5  q = 1

An undetermined force has no value, only its exact relation to the others. All of them depend on
stiffness, and it's an arbitrary choice which ones say so and which get relations to those. A locked-in
stress is a set of forces that balance with no load. Any mix of them may be present, so long as no cable
pushes.

A movable case lists its free motions too. This tensegrity prism has as many unknowns as equations, and
yet it can move.

    $ tmp/struts examples/prism.txt | grep -m 1 -A 4 '^Free motion'
    Free motion 1, either way, with every member keeping its length:
      joint  moves by                    exactly
      D      (~0.142857, ~-0.714286, 1)  (1/7, -5/7, 1)
      E      (1, ~0.142857, ~-0.714286)  (1, 1/7, -5/7)
      F      (~-0.714286, 1, ~0.142857)  (-5/7, 1, 1/7)

This is equilibrium in the shape that you entered. It says nothing of buckling or sag, and
it assumes that no cable has spare length. A movable case may be stable, like a hanging weight, or
not, like a pole on its tip. One that falls might come to rest in another shape. Coordinates are
taken exactly, so rounding `1/3` to `0.333` can hide a mechanism, or turn it into huge forces.

## Checking strength

`--strength` prints only a table of margins. It needs at least one `capacity` line, and can't go with
`--summary`. Without it, capacities are read and checked, but change nothing. Here is the canopy with a
capacity for each member.

    $ grep ^capacity examples/rated_canopy.txt
    capacity boom  50 12
    capacity lower 30
    capacity upper 10

    $ tmp/struts --strength examples/rated_canopy.txt
    == Strength ==

      case           verdict  strength    sure   at best  limited by
      whole          STANDS   DEPENDS     0.735  1.191    boom, upper
      without lower  STANDS   OVERLOADED  0.735  0.735    upper
      without upper  STANDS   OVERLOADED  0.750  0.750    boom

Forces *hold* a case if they balance it with no cable pushing, whatever locked-in stress they include.
A force that equals its capacity is within it.

| Column | Meaning |
|-|-|
| verdict | The same as in the report. A row that FALLS ends here. |
| strength | WITHIN if all forces that hold the case are within every capacity, OVERLOADED if none are, and DEPENDS if only some are. |
| sure | The largest factor on all the loads at which the case is WITHIN. It's `none` if locked-in stress could pass a capacity at any load, as when stays can be tightened against the piers. |
| at best | The largest factor on all the loads at which the case isn't OVERLOADED. If it's `unlimited`, the row ends here. |
| limited by | Each member that carries at least 0.999999 of one of its limits, in all forces that hold the case, within every limit, at the exact best factor. |

**"At best" is not a safe load.** A real structure only reaches it if its stiffness, prestress or
yielding shares the load that way. Otherwise a member may be overloaded at any factor above "sure".

Factors are rounded down to three places, and one with no upper limit is `unlimited`. Where a member's
length isn't a fraction, its capacity divided by its length is rounded down to nine significant digits,
and that's its *limit* on q. Any other limit is exact. So any error in the strength or a factor is on
the safe side.

That rounding can leave one of two equally critical members a hair short of its limit, which is why
"limited by" asks for only 0.999999 of it. Exactly 0.999999 counts, for pull and for push, and whether
or not the length is a fraction. A member that comes so close in only some of the forces isn't named.
The rule doesn't catch every tie that rounding could hide. If a member's force is the small difference
of much larger ones, their rounding can leave it further short than that.

Supports can carry anything, and so can members with no capacity, which are listed below the table
after `Not checked:`. To allow for buckling, give a bar a lower PUSH. The exit code is only about the
whole structure, so read the other rows before you take a cable out.

## Finding the hardest-working cable

`--peak` prints only a table, with a row for each cable that's taken out. It needs at least one cable,
and can't go with `--summary` or `--strength`. Capacities change nothing here, and the exit code is the
same as for the full report. Here is the table for the canopy.

    $ tmp/struts --peak examples/canopy.txt
    == Peak tension ==

      case           verdict  tension  in
      without lower  STANDS   13.6     upper
      without upper  STANDS   20       lower

| Column | Meaning |
|-|-|
| verdict | The same as in the report. A row that FALLS ends here. |
| tension | The largest tension among the cables that are left. Bars and supports don't count. If no cable is left, or all are slack, it's `0` and the row ends here. |
| in | Each cable that carries exactly that tension. The exact forces are compared, so two that only round alike aren't a tie. |

**If the largest tension depends on stiffness, it's `undetermined`,** and the row ends there. It names
no cable, even if the same one would always work hardest. Expect that where the cables that are left can
share the load in more than one way, or be tightened against each other or the supports. The peak may
then be more than any force that the report gives a value. A row with undetermined cables only has a
value if none of those could ever carry more, and it doesn't name them.

## Time and memory

There's no limit on size, but exact numbers grow. These times are for four cores, and a cell is blank
where none was recorded.

| Model | Report | `--peak` | `--strength` |
|-|-|-|-|
| A regular truss of 500 members | 8 seconds | | |
| An irregular tower of 160 members | 4 seconds | | 4 seconds |
| The same with 240 members | 16 seconds, and 1.2 GB | 5 seconds | 23 seconds |
| Trussed bridges of 20 stays and 90 bars | | under a second | up to 3 seconds |
| A network arch of 80 bars and 111 hangers | 1 to 3 seconds | 1 to 3 seconds | about 20 seconds |
| An oval roof in space, of 224 cables | 3 to 7 seconds | 3 to 7 seconds | 4 to 8 seconds |

With `--strength`, bridges in space with 60 stays or more can take minutes. Large reports have very long
lines, so use `--summary` or `less -S`. Memory also grows with the square of the number of joints: 1,000
of them took 1 GB in a plane, even with no members.

The order of the lines changes no verdict, determined force, margin or peak, nor which members a table
names. It can change which members say "depends on stiffness", which motions are the examples, and so
the report's length. **It can still cost some time,** since it decides where the search starts, and
settles its ties. The arch's and the roof's times cover their lines as written, reversed, sorted and
shuffled, and `--summary` takes about as long as their reports. In the models that were tried, the
slowest order took at most two or three times as long as the quickest, but that's no promise about every
model. If one is slow, try shuffling its lines.

## What's proved, checked and tested

The program works like an engineer whose sums are checked by a second one. First it searches for an
answer, and that search isn't proved. Then the search's evidence is **checked on every run** against the
joints' equations, in exact arithmetic. If a check failed, the program would panic and print no report.
It's **proved** that an answer that passes these checks is right. In particular, the forces at each joint
balance exactly, a case that needs a cable to push never stands, and a force that depends on stiffness
is given no value.

Reading your model, and putting the answers into words and decimals, are **only tested**. So is the
search's coming to an end. The search for forces and the one for margins and peaks could each go round
in a cycle, and each has a fallback to leave one. **No test is known to reach those two fallbacks.** A
fault there could make the program panic or run for ever, but any answer would still have to pass the
checks. Nothing here shows that your model is true to the real structure.

### What's proved

Forces *hold* a case if they balance each joint exactly, with no cable pushing and nothing in the member
that's out. A *free motion* is a small one that lifts no load, stretches no cable, and that every bar and
support allows.

The claims about verdicts are in src/analysis.stet, src/survey.stet and src/main.stet.

- A case falls just if no forces hold it. Otherwise it's movable if it has a free motion, and stands
  if it has none.
- The summary has the whole structure's verdict, and then each bar and cable once, with the verdict for
  the structure without it. Each section of the report has the answer for its own case.
- Apart from `--help`, exit code 0 means that the whole structure stands, and 1 that it doesn't. With
  `--strength`, they mean that it is or isn't both STANDS and WITHIN. Both mean that the whole report
  was printed.

The claims about forces are in src/outcome.stet and src/relations.stet.

- A `q` or a reaction that's given a value has that value in all forces that hold the case. A cable's
  is never negative.
- One that's undetermined has different values in two sets of forces that hold the case.
- Whatever values you choose for the members that "depend on stiffness", the relations give forces
  that balance each joint exactly. It's for you to choose values that leave no cable pushing.
- All forces that hold the case meet the relations, so no locked-in stress is left out.
- Each locked-in stress balances with no load. It has 1 in its own member that "depends on stiffness",
  0 in the other such members, and nothing in a slack cable or any other determined element.

The claims about motions are in src/outcome.stet and src/mechanisms.stet.

- Each motion is free, moves some joint, and names just the cables that it slackens.
- In a case that falls, the loads drive the motion. If it names no cable, no forces balance the loads.
  Otherwise some forces do, and in all of them one of the named cables pushes. That needn't be the
  shortest such list of cables, or the only one.
- In a movable case, every motion in which the members keep their lengths and the supports hold is a
  mix of the two-way motions, and none of those is a mix of the others.
- Each slack cable slackens in some one-way motion. Those are only examples.

The claims about strength are in src/margins.stet, src/overload.stet, src/capacities.stet,
src/analysis.stet and src/survey.stet.

- There's a row for the whole structure and then one for each cable, each with the verdict and margins
  for its own case. No margin relies on a pushing cable, or on the cable that's out.
- The strength, both factors and "limited by" are just as defined above, with each capacity replaced
  by its limit on q. Rounding a factor to three places never raises it, and takes off less than 0.001.
- No limit allows more than its capacity, which is checked on every run. So if a case is WITHIN, or at
  any factor up to "sure", no forces that hold it pass a capacity. At any factor up to "at best", there
  are forces that hold it within every capacity.

The claims about the peak tension are in src/peak_tension.stet, src/analysis.stet and src/survey.stet.

- There's a row for each cable, in the model's order, with the verdict and the peak for the structure
  without it. "in" names only cables, and never the one that's out.
- If a tension has a value, no cable carries more than that exact value in any forces that hold the
  case. Unless it's 0, "in" names just the cables that always carry that much, and there's at least one.
- If it's undetermined, the largest tension differs between two sets of forces that hold the case.

### What's only tested

The proofs begin with the structure that was read, and end with the exact answers, before they're put
into words and decimals. A decimal with `~` is rounded to the nearest, so a force may be a hair more
than it shows. The rest is **only tested**:

- that the search always ends, with evidence that passes, and how long it takes in each order of the lines
- reading the model, and refusing a bad one or options that clash
- that the limits on q are no stricter than the capacities, but for the rounding to nine digits, so that
  nothing else lowers a margin or makes a case OVERLOADED
- working out a member's force in the report from its `q` and its length
- writing the report and both tables: that each row and section is printed, their words, names,
  relations and decimals, the scale of each motion, and the list of members that aren't checked

Three scripts in test/, which need python3, read back every section of the printed reports, and check
them with separate, plain statics. A bar's removal has no section, so they check its verdict by running
the model without that bar.

| Script | Models | Bars' verdicts |
|-|-|-|
| read_back.py | 300 random ones of up to 5 joints, and 30 of 7 to 12 | all |
| bridge.py | four stayed bridges, of 36 to 84 members | all in two, and every eleventh in the others |
| tower.py | an irregular tower in space, of 96 members | four |

Two more work out the strength table again, by plain linear programs in the members' own forces.

| Script | Models | Rows' margins |
|-|-|-|
| strength.py | about 370 random ones, many with ties or near ties between members | all |
| strong_bridge.py | three bridges of 20 stays and 90 bars, each of which has to take under a minute | one in each |

The peak table is worked out again too, from each cable's least and greatest force. peak.py does that
for every row of about 280 random models, and bridge.py for every sixth row of its four bridges.

Two scripts are about the order of the lines. arch_and_roof.py checks the verdicts and the time for the
arch and the roof above, as written. line_order.py draws smaller ones, and checks that four orders give
the same answers in a like time. slow/every_order.sh, which the gate doesn't run, does more of both.

Finally, readme.py runs each command that's shown with a `$` on this page, and compares what it prints.
