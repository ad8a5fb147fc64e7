# Reviews
Nothing below is still open. Bugs 1 to 4 and gaps 3 and 6 have been fixed, and the owner settled the
other gaps as limits, which README.md gives.

## 2027-01-09, a second review, of 31d0e48
It looked where the review below didn't. Two more bugs were seen, and there are three more gaps for the
owner to decide. The program wasn't changed, so that review's bugs and gaps are still open too.

### Bug 3. A program that imports the package and calls `precisions` can't be released
**Input.** Make a program with `stet new app tool`, and delete its sample files. In it, run
`stet add DIR survey/skyline`, put README.md's example in src/main.stet, and run `stet release`.

**Right answer.** The release is built. SPEC.md asks for a package that other programs import, and
these are README.md's own steps and example.

**What it did.** It built no release, and ended with this:

```
release: FAILED: 3 claims aren't proved (deps/survey.skyline/inverse.stet:86,
deps/survey.skyline/precisions.stet:165, deps/survey.skyline/shape.stet:101).
```

demo/main.stet fails in the same way as a program of its own, and so does `stet prove --thorough` there.
Running `stet prove deps` first passes, but doesn't help. Without its two lines on precisions, the
example is released. `stet run` and `stet build` work, and so does `stet release` in the package's own
folder, so nothing in this repository shows the failure.

### Bug 4. Digging at a single face can take quadratic time
**Input.** Make a table of one drift, S0 to S99999, with a tunnel from each station to the next, but
list S1 before S0. Then dig a grid 20 wide and 5,000 long, from S99999, a line at a time. For each new
station, call `add_station`, and then `add_tunnel` to the one before it in its line and to the one
beside it in the line before.

**Right answer.** About 0.1 s, which is what the same digging takes with S0 listed first. Every tunnel
is among the newest 21 stations, and README.md says that such a tunnel is cheap, and that most in a long
run are widened for without a try. NOTES.md limits the tries so that digging at a single face won't take
quadratic time.

**What it did.** It took two minutes, and renumbered the whole table for one new station in seven.

| Drift and grid | S1 listed first | Renumberings | S0 listed first | Renumberings |
|-:|-:|-:|-:|-:|
| 25,000 each | 7 s | 3,527 | 0.02 s | 3 |
| 50,000 each | 27 s | 7,003 | 0.04 s | 3 |
| 100,000 each | 123 s | 13,963 | 0.09 s | 3 |

It doesn't need an odd list. With the drift listed in order, and the grid dug from S25000, it takes 83 s
and 11,087 renumberings. A face only 3 wide does it too. One call of `add_tunnels` takes 0.08 s.

### Gaps for the owner to decide
4. **The default `max_condition` lets heights be centimeters out, with no strike at all** (see gap 1).
   With `add`, fix Portal with a weight of 1, and enter the level legs Portal-Adit of 0.3 and Adit-Sump
   of 1e12. With 412 for Portal, Sump is 411.883 and Portal itself is 411.973. A level drift of
   1,000,000 stations, fixed the same way, with weights of 100/120 and 100/80 by turns, is up to 24 mm
   out. README.md promises only that an answer isn't mostly error. Should it say how many digits can go?
5. **An unknown that underflows can make another one wrong.** The own entries of Light and Heavy are 1
   and 1e200, and their tunnel is -9e99. Solve with 1e-250 for Light. It's 5.26e-250, which is right, if
   Heavy is listed first, but 1e-250 if Light is, with no warning. Heavy's unknown is 4.7e-350, and
   README.md says that such a one is zero, but not that its neighbors suffer. NOTES.md lets a numbering
   change an answer only by rounding. No real survey is this small. Refuse it, or add it to the limits?
6. **One base station can make a long, narrow survey 23 times larger** (see bug 2 and gap 3). Give a
   grid 20 wide and 5,000 long a tunnel from Base to every 100th station. That takes 18 MB with Base
   listed last, and 417 MB with it first, and `renumber()` returns false. README.md warns of surveys that
   keep forking. Should it also say to list a much-sighted station last?

### What else was tried, and held
All of it went through a separate program that added the package with `stet add`, and isn't committed.
- 21,800 tables of 3 to 50 stations, with both signs and own entries from about 1e-300 to 1e300, against
  90-digit arithmetic. Each had four right sides, some with values below 1e-308. Every equation held to
  within rounding, if an unknown's underflow counts as that (gap 5), and every precision was right.
  None gave `too_far_apart`. Two solves were refused for a step that overflowed, as README.md allows.
- 5,900 plane networks of distances, with an east and a north for each of up to 2,000 points. Every
  sound one gave back its known answer. Every one that could rotate, or had a hinge or a point on one
  distance, was refused, even where `add` had taken the second distance out. None named a sound point.
- Times where values fade to below 1e-308: grids 300 wide with every station tied down, rings, stiff
  beams, and many planned tunnels left at zero. `factor` slowed by up to five times, and `precisions`
  stayed within NOTES.md's limit.
- The variance of the difference of a leg up to 1e12 times heavier than its tie kept about four digits.

## 2027-01-09, of e45392a
Two bugs were seen, and there are three gaps for the owner to decide. The program wasn't changed.

### Bug 1. A survey that's adrift is solved, if a leg is taken out with `add` after `set`
**Input.** The stations are Portal, Adit and Sump. `set` their own entries to 1001, 1000.1 and 0.1,
Portal-Adit to -1000, and Adit-Sump to -0.1. Take the leg Portal-Adit out again: `add` -1000 to
Portal's and Adit's own entries, and 1000 to the tunnel's. Factor, and solve with 412 for Portal.

**Right answer.** `factor` fails as `not_positive_definite`, at Adit or Sump, since nothing ties them
down any more (NOTES.md, rule 5). README.md says that a leg can be taken out by adding its negative,
and that a value that's `set` is allowed its rounding. The same survey is refused if the leg is taken
out by `strike_out` alone.

**What it did.** It factored, and gave the heights 412, 0 and 0 with no warning. Adit's and Sump's
variances are 4.4e13. Striking out the emptied tunnel afterward gives the same heights.

It doesn't need a heavy leg. `set` a station's own entry to 0.1 + 0.2, take out both of its legs that
way, and it's given a height of 0. In drawn surveys with legs of 10 to 300 m, 68 of 4,883 tables that
were left adrift like this were solved. None was if the entries had been built up with `add`.

### Bug 2. Points sighted from two bases take quadratic memory, and minutes to factor
**Input.** The stations are East, West, and then P0 to P19999. Each point has a tunnel of -1 to each
base, and no tunnel joins the bases. Each own entry is the station's number of tunnels, and East has
1 more. Make the table with `Table.new`, fill it in, factor and solve.

**Right answer.** 640,048 bytes and about 0.1 s in all, which is what the same survey takes with the
bases listed last. SPEC.md has the package renumber to shorten the rows, and its own ordering can do
that here: with 5,000 points, just moving P0 to the front of the list gives 160,048 bytes. So this
isn't README.md's warning about surveys that keep forking.

**What it did.** The answers came, but at this cost, and `renumber()` returned false.

| Points | Bytes, bases first | Time | Bytes, bases last |
|-:|-:|-|-:|
| 5,000 | 100,140,040 | `factor` 8 s, `precisions` 13 s | 160,048 |
| 10,000 | 400,280,040 | `factor` 30 s, `precisions` 116 s | 320,048 |
| 20,000 | 1,600,560,040 | 5 minutes to build, factor and solve | 640,048 |

With 5,000 points, the table also takes 100 MB if the tunnels come by `add_tunnels`, if there are three
bases, or if a Portal that's joined to East is listed first.

### Gaps for the owner to decide
1. **Striking out a very heavy leg can spoil the heights, with no warning.** With `add`, fix Portal
   with a weight of 1, and enter the level legs Portal-Adit of 0.3, Adit-Sump of 0.7 and Portal-Sump of
   1e12. Strike out Portal-Sump, and solve with 412 for Portal. Sump comes out as 412.096, and not 412.
   It's 6 mm out after a leg of 1e11, and refused after one of 1e13. The ticket's sums and the default
   `max_condition` allow this, but README.md warns only of the refusal. Should it be refused sooner?
2. **A strike keeps an own entry's error only "up to the size of what's left" (NOTES.md).** So if
   nothing is left, it's forgotten. `set` the own entries of Portal, Adit and Sump to 1e30 + 1e17,
   1e17 + 1 and 1, Portal-Adit to -1e17 and Adit-Sump to -1. With 4.12e32 for Portal, all three heights
   are 412. Strike out Portal-Adit, add it again, and `add` a leg of weight 2 there. Adit and Sump come
   out as 824, with no warning. If the table was built with `add`, it's refused. Should this one be?
3. **The order of the tunnels can make the block far larger.** Hub is listed first, and has a tunnel to
   each of 5,000 stations along one drift. That takes 199,984 bytes with the tunnels listed along the
   drift, and 49,184,400 with them shuffled. Plain reverse Cuthill-McKee allows it. Is a warning enough?

### What else was tried, and held
All of it went through a caller that isn't committed.
- 400 drawn histories of 300 changes each, with up to about 70 stations, mixing `strike_out` with
  growing, renumbering and `set`. Every entry matched a plain model bit for bit. The answers, the
  precisions and the order of the tunnels matched too.
- About 38,000 tables after one to four strikes, built by `set` or by `add`, with weights up to 1e7
  apart. Each was solved just if it was tied down, and no refusal named a sound station.
- 9,000 small tables with entries of both signs, from about 1e-280 to 1e280, against exact fractions.
  No answer or variance was wrong, and no table that isn't positive definite was accepted. Three were
  refused for a step that overflowed, as README.md allows.
- Chains and stars of 1,000,000 stations, grids 20 and 250 wide, a full table, 100,000 separate pairs,
  and answers that fade to zero along a drift. None gave `too_far_apart`. One sound chain of 1,000,000,
  with weights from 1e-4 to 1, was beyond the default `max_condition`.
- An empty table, names that differ only in their Unicode form, 100,000 stations dug one at a time, and
  100 strikes on 1,000,000 stations, which took 0.12 s each.
