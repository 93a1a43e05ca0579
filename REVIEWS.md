# Reviews

## 2027-01-08, after `--peak` was added

I found one bug, which is about speed. I found no wrong answer and no panic.

### Bug: a network arch takes ten minutes, or seven seconds with its lines in another order

**Input.** A plane tied arch of 40 panels, with 80 bars and 111 crossed hangers. Each joint of the arch
has a hanger to the left, one straight down and one to the right. No coordinate has more than two
places. arch.txt lists the hangers joint by joint, as an engineer would. reordered.txt has the very
same lines, with the upright hangers first.

    awk 'function A(i) { return (i % 40 ? "A" : "D") i }
    BEGIN {
      print "support D0\nsupport D40 y"
      for (i = 0; i <= 40; i++) print "joint D" i, 5 * i, 0 "\nload D" i, 0, -20
      for (i = 1; i < 40; i++) print "joint A" i, 5 * i, 0.08 * i * (40 - i)
      for (i = 1; i <= 40; i++) print "bar d" i, "D" (i - 1), "D" i "\nbar a" i, A(i - 1), A(i)
      for (i = 1; i < 40; i++) for (j = i - 3; j <= i + 3; j += 3)
        if (0 < j && j < 40) print "cable h" i "_" j, "A" i, "D" j
    }' > arch.txt
    { grep -v ^cable arch.txt; grep -E '^cable h([0-9]+)_\1 ' arch.txt
      grep ^cable arch.txt | grep -vE '^cable h([0-9]+)_\1 '; } > reordered.txt

**The right answer** is the same verdicts in seconds. README.md says that lines may come in any order,
and the program itself solves this structure in 7 seconds from reordered.txt. The sizes that the owner
accepted are 8 seconds for an irregular tower of 160 members and a minute at 240, and this has 191.

**What it did,** on four cores, printing nothing until the end:

| Option | arch.txt | reordered.txt |
|-|-|-|
| `--summary` | 613 s | 7 s |
| `--peak` | 73 s | 5 s |

Both files gave the same rows. With the hangers shuffled at random, `--summary` took 6 s. Other arches
are slow too: with 30 panels and 141 members it took 33 s against 2 s if the arch was a parabola, and
I stopped it after 130 s, against 11 s, if it was a circle with a cambered deck.

### For the owner to decide
Each of these is deliberate, and README.md or NOTES.md says so.

1. **`--peak` says little about a structure with spare stays** (the open question in NOTES.md). It said
   `undetermined` in all 20 rows of a stayed bridge, and in every row of examples/mast.txt that doesn't
   fall. It names no cable even where one is sure to work hardest. Hang a weight from one cable, and tie
   it to the ground with two. With either tie out, the upper cable always carries the most, and at least
   the weight, but the row says only `undetermined`. Should it give that cable, or the least peak?
2. **A rounded coordinate can turn FALLS into STANDS.** Run cables from (0, 0) and (3, 1) to a joint at
   (1, 1/3), and load that with 10. It falls, and exits with 1. Written as 0.333, it stands and exits
   with 0, and the cables carry about 21,000. `--summary` shows no sign of that. Should forces so far
   above the loads get a warning?

### What I tried
- About 4,900 new random models, in a plane and in space, with parallel and collinear cables on small
  grids. The plain statics in test/ agreed with every full report, with about 32,000 peak rows (only 14
  of them ties) and with about 37,000 strength rows.
- Wheels, guyed masts, cable nets, hung roofs, and suspension and stayed bridges, of up to 220 members
  and with up to 15 decimal places. Apart from the arches, none took over 25 s for any of the three tables.
- Odd numbers and names, decimals that round into another digit, and capacities a hair above the force.
- Other line ends and encodings, a model given twice or cut short, a report fed back in, links, pipes,
  a full disk, closed streams, and clashing or repeated options.

## 2027-01-08, a second look at the same code

I found no wrong answer and no panic. The bug above is still there, and it isn't confined to arches.

### Bug: a cable roof takes over two minutes, or ten seconds with its lines reversed

This looks like the bug above, so try any cure for that on this too. It's in space, has no bars, and
is MOVABLE.

**Input.** An oval stadium roof of 224 cables. A ring of 56 joints hangs from the rim, by three cables each.

    awk 'BEGIN { for (i = 0; i < 56; i++) {
      x = cos(i * atan2(0, -1) / 28); y = sin(i * atan2(0, -1) / 28); j = (i + 1) % 56
      printf "joint U%d %.3f %.3f 8\njoint V%d %.3f %.3f 0\n", i, 60 * x, 45 * y, i, 60 * x, 45 * y
      printf "joint I%d %.3f %.3f 3\n", i, 30 * x, 20 * y
      print "support U" i "\nsupport V" i "\nload I" i, 0, 0, -20
      print "cable up" i, "U" i, "I" i "\ncable low" i, "V" i, "I" i
      print "cable ring" i, "I" i, "I" j "\ncable skew" i, "U" j, "I" i
    } }' > roof.txt
    tac roof.txt > reversed.txt

**The right answer** is the same verdicts in seconds, since lines may come in any order.

**What it did,** on four cores:

| Option | roof.txt | reversed.txt |
|-|-|-|
| `--summary` | 157 s | 10 s |
| `--peak` | 147 s | 9 s |

Both files gave the same answers. Sorted or shuffled, `--summary` took 9 to 15 s. Size is no guide: the
same roof with 60 joints in its ring took 14 s, and with 48 it took 36 s.

### For the owner to decide
1. **"limited by" can leave out a member that's just as critical.** Hang a load of 10 at (0, 0) from
   cables to (-1, 1) and (2, 2), and give each a capacity of 10. Both carry exactly the same force, but
   the row says `1.414  right`. Make `right` ten times as strong, and it says `1.414  left`, so that work
   gained nothing. The cause is the rounding to nine digits that the ticket asked for. NOTES.md mentions
   it, but README.md says only that any error is on the safe side. Should members that miss their limit
   by no more than that rounding be named too?
2. **`--strength` takes nine minutes on a long bridge with two planes of stays.** With a trussed deck in
   space, and a capacity for every member, it took 14 s at 38 stays and 183 bars, 74 s at 58 and 273,
   and 521 s at 94 and 435. On that last one, `--summary` took 31 s and `--peak` 6 s. Shuffling the lines
   of the middle one didn't help. That's far past the size that the ticket asked for, so I don't call it
   a bug. Do you have bridges that large?

### What I tried
- About 9,500 random models of 6 to 18 joints, most with loads built from known forces in a few members.
  Each ran again turned, moved, in other units of length, and with its lines and its members' ends in
  another order. The verdicts, members' forces, counts of stresses and two-way motions, both tables and
  exit codes all stayed the same.
- The bridges of 20 stays and 90 bars, on four sets of supports, with coordinates of 17 digits or with
  unrelated denominators of up to a million. `--strength` took at most 5 s, and is allowed a minute.
- Braced frames, scaffolds, space grids, Ferris wheels, and a hook on 100 cables. Some had about 400
  members, and full reports of up to 79 MB.
- Malformed numbers, spaces between thousands, names in other scripts, odd file names, non-blocking
  streams, signals during a run, and one core against four.
