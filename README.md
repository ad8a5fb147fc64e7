# skyline

Stores a survey's symmetric equations in one block of memory, and solves them there. Each row is kept
only from its first needed entry to the diagonal, and stations are renumbered by reverse
Cuthill-McKee to make the rows short. You only ever use your own station names.

Add it to a program with `stet add DIR survey/skyline`, where DIR is this folder.

```stet
import survey/skyline { Table }

fn main() {
  var table = Table.new(["Portal", "Adit", "Sump"], [("Portal", "Adit"), ("Adit", "Sump")])
  table.set("Portal", "Portal", 2.0)
  table.set("Adit", "Adit", 2.0)
  table.set("Sump", "Sump", 1.0)
  table.set("Portal", "Adit", -1.0)
  table.set("Adit", "Sump", -1.0)

  growth = table.add_tunnel("Sump", "Portal")
  Console.print("{growth.decision.name}: {growth.after.bytes()} bytes")  // widened: 80 bytes

  factors = table.factor()
  answers = factors.solve(Map.of_pairs([("Sump", 1.0)]))
  Console.print(answers["Sump"].to_fixed(3))  // 3.000

  precisions = factors.precisions()
  Console.print(precisions.variance("Sump").sqrt().to_fixed(3))  // 1.732
}
```

demo/main.stet goes further, and adjusts a small mine's heights from its leveling runs, with a
standard deviation for each. It's inside the package, so it says `import skyline`, where a program of
yours says `import survey/skyline`.

| Call | What it does |
|-|-|
| `Table.new(stations, tunnels)` | Reserves a table of zeros, renumbered if that's smaller than the given order. |
| `set(a, b, value)`, `add(a, b, amount)` | Change a station's own entry or a tunnel's. `(a, b)` and `(b, a)` are one entry. |
| `get(a, b)` | Reads any entry. |
| `add_station(name)` | Adds a station. |
| `add_tunnel(a, b)` | Returns `already_fits`, `widened` or `renumbered`, with the bytes before and after. |
| `add_tunnels(pairs)` | Adds a whole list or none of it, and returns one such result. If any row has to grow, it always tries a renumbering. |
| `strike_out(a, b)` | Adds a tunnel's entry to both of its stations' own, and removes the tunnel. Returns the bytes `before` and `after`. |
| `renumber()` | Renumbers if that shrinks the block, and says whether it did. |
| `usage()` | Returns the bytes in use in the block and its offset table. Spare capacity isn't counted, nor are the names and what else is kept for each station and tunnel. |
| `stations()` | Lists the names in the order that you gave them. |
| `factor()` | Overwrites the block with its L D L' factors, and keeps 8 bytes for each station and 16 for each tunnel to check answers with. To keep the table, write `(copy table).factor()`. |
| `Factors.solve(right_side)` | Solves from a Map by name, as often as you like. A station that's left out has a zero. |
| `Factors.solve_in_order(edit values)` | The same without name lookups, for one value a station in the order of `stations()`. |
| `Factors.precisions()` | Overwrites the block with every station's and tunnel's precision. To go on solving, write `(copy factors).precisions()`. |
| `Precisions.variance(name)` | Reads a station's own entry of the table's inverse. |
| `Precisions.covariance(a, b)` | Reads the inverse's entry for a tunnel, from either end. For `(a, a)` it's the variance. |
| `Precisions.variance_of_difference(a, b)` | Reads the two variances less twice the covariance, which is never negative. For `(a, a)` it's zero. |
| `Precisions.variances()` | Lists the variances in the order of `stations()`. |
| `Precisions.tunnels()` | Lists each tunnel once, in the order that you first gave it, with its `a`, `b`, `covariance` and `variance_of_difference`. `a` is the station that you gave earlier. |

The equations have to be positive definite, as a survey's normal equations are once every part of it
is tied to a fixed station. Others can need rows to be exchanged, which would fill entries that have no
slot. For those, `factor` fails, and names a station where that showed. It also
refuses a table so nearly singular that an answer could be mostly rounding error, unless you raise
its `max_condition`. Every failure is a `Problem`.

Entries and right sides can be of any size. Where their sizes could have spoiled an answer, solving puts
it back into your equations, and corrects it until each holds to within rounding. That's a few roundings
of the equation's own terms, or, for an error that underflow can't have caused, about 1e-12 of those
terms or of the largest unknown. The limits are these, and each refusal names a station:

- If two stations' own entries are more than 1e600 times apart, or one is below 1e-308, `factor` may
  refuse a sound table as `not_positive_definite`.
- If an answer or a step on the way to it is above 1.8e308, solving fails with `overflow`. An unknown
  below 1e-308 has fewer digits, and one below 5e-324 is zero. What it lacks can spoil its neighbors
  too, with no refusal, and by how much can depend on the numbering.
- If an equation still doesn't hold after 64 corrections, solving fails with `too_far_apart`. Each
  correction takes about as long as solving. No table is known to need that many.

Answers and precisions can differ by rounding from one numbering to another, and so can the verdict on a
table that's right at `max_condition` or close to overflowing. An overflow is named where it began, and
not where it would have spread to. A table has at most 2^32 - 1 stations, and as many tunnels, beyond
which it has run out of memory. The block has no limit but the machine's memory. Precisions that you
don't ask for cost no time or memory.

Build entries up with `add`, which keeps track of what it rounds away, so that `factor` can tell a
weak tie from an error. You can take a leg out again by adding its negative, or with its tunnel by
`strike_out`. A value that you `set` is taken to have no more than one rounding error for its station
and each tunnel there, and to keep those errors when you take a leg off it. So if the leg was all that
tied part of the survey down, `factor` refuses the table. After a leg some 1e13 times heavier than
what's left, or less in a survey that's only weakly held, it can refuse a sound table too. Then `set`
the two own entries afresh, and the tunnel's if it's still there.

A light leg that was rounded away before you `set` a value can't be recovered. 1e17 + 1 is just 1e17,
so taking the heavy leg off it leaves nothing, and later answers can be wrong with no refusal.

During a long run of new tunnels, most are widened for without a try at renumbering (NOTES.md has the
rule), so call `renumber()` afterward. A renumbering briefly holds both the old block and the new.
Digging at a single face, with each station added as you reach it, takes time roughly in proportion to
the block, wherever the face starts.

A tunnel among the newest stations is cheap, but one to an old station can cost a pass over the whole
block. So give `Table.new` all the tunnels that you already know of, and give later runs of them to
`add_tunnels`. That takes about as long as `Table.new` on the whole survey, and briefly holds both the
old block and the one that it chooses. The ordering suits long, narrow surveys, and not ones that keep
forking: 40,000 stations in a balanced tree take 850 MB.

## Holding a station fixed
Add a weight some 1e12 times a leg's to the station's own entry, and that weight times its height to
its right side, as the demo does:

```text
table.add("Portal", "Portal", 1e12)
right_side.get_or_insert("Portal", 0.0) += 1e12 * 412.0
```

That doesn't bring the table any nearer to `max_condition`. A lighter weight is just one more
observation. With a weight of 1, as Portal has in the example at the top, the station has a variance
of 1, which is added to every other station's.

## How many digits an answer keeps
An F64 has about 16 digits, and an accepted answer can lose about as many as `max_condition` has zeros. So a
height can be out by about `max_condition` × 4e-16 of the largest height.

| `max_condition` | Digits that can be lost | Error in heights of up to 1,000 m |
|-|-:|-:|
| 1e14, the default | 14 | up to 40 m |
| 1e9 | 9 | under 1 mm |

So to keep such heights to a millimeter, call `factor(max_condition: 1e9)`, and divide that by ten for
heights ten times as large. It refuses a single drift of more than about 20,000 legs. There, solve for
corrections to rough heights, since smaller unknowns allow a larger limit.

Most surveys lose far less. It takes a great length, or weights that are far apart: at the default, a
leg of weight 1e12 beside ones near 1 can put heights of 412 m out by 12 cm. Striking that leg out
doesn't bring the digits back, since they're gone from its stations' own entries. The same limits hold,
and you can `set` those two afresh. If you take a very heavy leg out by adding its negative, `set` its
tunnel's entry too, or what was rounded away there can cost more digits than the table above says.

## Base stations
List them wherever you like. A station is *much-sighted* if it has 16 tunnels or more, and has more
tunnels than there are stations with even half as many as it. So a few bases count, and a thousand
setups with 30 shots each don't.

Every renumbering, including that of `Table.new`, also tries those stations in the last rows, with the
others both reordered and as you listed them, and takes the smallest. Each then costs at most one long
row: 5,000 points that are sighted from two bases take 160 KB.

## Striking out a leg
`table.strike_out("Sump", "Portal")` takes a tunnel out of an unsolved table, from either end. Its
entry is added to both stations' own entries, whatever its sign, which in a leveling survey takes the
leg's weight off both. The right side is yours to correct.

The tunnel then reads as zero, can't be set, and has no precisions. Both stations stay, and the other
tunnels keep their order. If you add it again, it's a new tunnel, which starts at zero and is listed
last.

Nothing is renumbered, so `renumber()` may shrink the block further. The slots that no other tunnel
needs are given back where the block lies. They become spare capacity for later tunnels, and aren't
returned to the system until the block is replaced or dropped. Each call costs a pass over the table,
which is about 3 ms for 100,000 stations in a grid 20 wide.

It's refused as `unknown_station` (of two, the first), `tunnel_to_itself` or `no_tunnel`, or as
`not_finite` if an own entry would overflow.

So that rounding can't pass for a tie, both own entries are taken to keep the errors that they had
while the leg was in them, even if you built them by adding.

## Precisions
They're entries of the inverse, with no further scaling. Two stations that no tunnel joins are refused
as `no_tunnel`. To learn how well two headings will meet, add their tunnel and leave its entry at
zero.

`Precisions` has the same `stations()` and `usage()` as the factors had, and keeps their block. It
also keeps an index of the tunnels. While it's worked out, it holds about 270 bytes for each row that
reaches the columns in hand. That takes up to about three times as long as `factor`, plus the time for
the index.

Each figure is right but for rounding, magnified as far as the table is ill-conditioned. A covariance
is judged against the root of the product of its stations' variances, and a variance of the difference
against their sum. So one that's tiny beside those may have no right digits, or be zero.

Entries can be of any size that `factor` accepts, and the only limit is overflow. If a figure or a
step on the way to one is above 1.8e308, the whole request fails with `overflow`, and names a station
where that began. An own entry below 5.5e-309 always does that. A step can overflow when no figure
would, but at the default `max_condition` that takes a variance of about 1e300 or more.

## What's proved
The proofs cover where your numbers are kept, and stop at the arithmetic. That an answer is right, and
that a sound table is solved at all, are only tested. Time and peak memory aren't proved either: the
proofs count the bytes that `usage()` reports, and don't rule out a brief copy of the block. They rely on
the standard library's claims, including a few that it only assumes, such as that its sort works.

- Every call ends, and none panics, except for running out of memory and for two mistakes of yours,
  which are checked at run time: a `max_condition` that's below 1 or NaN, and the wrong number of values
  for `solve_in_order`.
- Every station and tunnel has a slot of its own, and so does every entry that elimination can fill.
  Factoring, solving and working out the precisions only ask the block for entries that have slots. The
  factors and the precisions report the same bytes as the table did.
- No row is longer than its tunnels need. The bytes reported are 8 for each slot and each offset.

### Building and changing a table
- `Table.new` is refused just for a repeated station, a tunnel that doesn't join two different
  stations, or too many stations. Otherwise it has just the stations and tunnels that you listed, and
  all zeros. Its block is no larger than the given order needs, and smaller if it was renumbered.
- `add_station`, `add_tunnel`, `add_tunnels` and `renumber` keep every station and tunnel, and every
  value bit for bit, under the same names. They add just what you asked for, and its entry is zero.
- `set` and `add` change just the entry that you name, and `get` returns it. They never renumber or
  change the bytes in use.
- `add_station` adds one slot, and never renumbers.
- `renumber` is accepted only if it shrinks the block, and `add_tunnel` renumbers only if that's
  smaller than widening. After `Table.new` or `renumber`, the block is no larger than this package's
  ordering would make it. That ordering gives each station a row of its own, and is never worse than
  plain reverse Cuthill-McKee. But it isn't proved to be a good one: listing the same stations in
  another order can give a far smaller block.
- `add_tunnels` is refused just if a pair is bad, with the `Problem` that `add_tunnel` gives for the
  first such pair. It says `already_fits` just if no row has to grow, and then moves nothing. Otherwise
  the block is no larger than widening or the ordering would make it, and it renumbers only if that's
  smaller than widening. It lays out at most one new block.
- `strike_out` adds the tunnel's entry to its two stations' own entries, and the tunnel then reads as
  zero and can't be set. Every station stays, every other value stays bit for bit, and the other
  tunnels stay in their order. It never renumbers, makes the block larger or lays out a new one, and it
  reports the bytes before and after. It's refused just for an unknown station, one station given
  twice, a pair with no tunnel, or an own entry that would overflow, each with its own `Problem`.
- Whether `get`, `set`, `add`, `add_station`, `add_tunnel`, `add_tunnels` or `strike_out` is accepted
  doesn't depend on the numbering, and one that's refused changes nothing.

### Factoring and solving
- Each step of factoring changes only the rows that it's working on.
- A run of 16 long rows of about the same length always qualifies to be factored together, which is
  what makes a wide survey fast. That `factor` then does them together is only tested.
- `solve` and `solve_in_order` put each station's right side in that station's row, and return that
  row's answer under its name. Every answer is finite, because that's checked on every call. A refused
  right side is left as it was.
- When `factor` or `solve_in_order` fails, it names the station of the row where the trouble showed.
- The factors keep a copy of every station's and tunnel's entry. Each answer is checked against those
  before it's returned, unless a bound on its errors says that there's no need.

### Reading the precisions
- `precisions` is refused only as an `overflow`, which names the station of the row where that showed,
  or an end of a tunnel whose figures aren't finite. Otherwise every figure is finite, every variance
  is above zero, and no variance of a difference is negative. That holds because it's checked on every
  call, and because a difference that rounds to below zero is given as zero.
- Whatever the numbering, you can read the figures of just the stations and tunnels that you could
  `set`. Any other pair is refused as `unknown_station` or `no_tunnel`. A tunnel's figures are the
  same from either end, bit for bit, and a station paired with itself has its variance and zero.
- The lists have each station and tunnel once, in the order that the table keeps them, with a tunnel's
  earlier station first. They hold the same figures as reading by name, bit for bit.

## What's only tested
- That the factors are right and the answers satisfy your equations, against full-matrix versions
  and on large surveys with known heights. That includes entries and right sides from the whole range
  of an F64, and so the arithmetic of the check and of the bound that spares it.
- That singular tables are refused and sound ones aren't, and where `max_condition` draws the line.
  This is an estimate, from one or two trial solutions and a tally of what `add` rounded away, and of
  the errors that stay behind when a leg is taken out.
- That a `max_condition` of 1e9 keeps heights to a millimeter, and that a heavy weight holds a station
  fixed.
- That the row where trouble shows is one that's at fault. That's less sure if the rest of the
  survey is itself close to `max_condition`.
- That the ordering makes rows short, wherever a few much-sighted stations are listed, and that
  `add_tunnel` tries a renumbering when NOTES.md says.
- That digging at a single face seldom renumbers, and how long it takes.
- That `add_tunnels` counts as one try, and that slots given back don't count toward the next.
- That the precisions are right, against the inverse of a full square, with own entries from 1e-304 to
  1e307, and on large surveys by what their differences add up to.
- That they're refused only if something overflows, that the station named is where that began, and
  how long they take.
- That the table keeps its tunnels in the order that you first gave them, with one that's struck out and
  added again last.
- How long `strike_out` takes. That neither it nor `precisions` holds a second block, even briefly, was
  only measured by hand.
- That a program which adds the package can be released. slow/release.sh tries that, and takes minutes.
- Which `Problem` the other refusals give, and their wording.

## Speed
These are from test/large_declared.stet with the argument 1000000, on one core of a server processor,
with the stations declared in a random order. Most of the time goes on looking up names.

| Survey | Stations | Size | `new` | Filling in | `factor` | `solve` | `precisions` |
|-|-:|-:|-:|-:|-:|-:|-:|
| Branching drifts | 1,000,000 | 480 MB | 0.7 s | 0.9 s | 0.45 s | 0.27 s | 0.48 s |
| Grid 20 wide | 1,000,000 | 175 MB | 0.9 s | 1.0 s | 0.21 s | 0.20 s | 0.25 s |
| Grid 300 wide | 300,000 | 653 MB | 0.2 s | 0.7 s | 0.90 s | 0.15 s | 1.7 s |
