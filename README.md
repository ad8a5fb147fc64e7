# skyline

This package adjusts a mine survey by least squares. You give it the equations from your leveling legs,
and it gives you each station's height and how precise that is.

A survey joins each station to only a few others, so its table of equations is mostly zeros. The package
keeps each row only from its first needed entry to the diagonal, in one block of memory, and solves the
equations there. It renumbers the stations by reverse Cuthill-McKee to make the rows short, but you only
ever use your own station names.

## From legs to heights
Add the package to a program with `stet add DIR survey/skyline`, where DIR is this folder. This program
holds Portal fixed at 412 m, and adjusts a loop of three legs that misses closing by 8 mm.

```stet
import survey/skyline { Table }

// A leveling leg, which found `to` to be `rise` meters above `from`.
data Leg { from: Text, to: Text, rise: F64, weight: F64 }

fn main() {
  legs = [
    Leg { from: "Portal", to: "Adit", rise: -3.0, weight: 1.0 },
    Leg { from: "Adit", to: "Sump", rise: -5.0, weight: 0.5 },
    Leg { from: "Sump", to: "Portal", rise: 8.008, weight: 1.0 },
  ]

  var table = Table.new(["Portal", "Adit", "Sump"], legs.map(leg => (leg.from, leg.to)))
  var right_side = Map<Text, F64>()

  // Legs only give differences, so one station has to be held fixed.
  table.add("Portal", "Portal", 1e12)
  right_side["Portal"] = 1e12 * 412.0

  for leg in legs {
    table.add(leg.from, leg.from, leg.weight)
    table.add(leg.to, leg.to, leg.weight)
    table.add(leg.from, leg.to, -leg.weight)
    right_side.get_or_insert(leg.from, 0.0) -= leg.weight * leg.rise
    right_side.get_or_insert(leg.to, 0.0) += leg.weight * leg.rise
  }

  factors = table.factor()
  heights = factors.solve(right_side)
  precisions = factors.precisions()
  for name, height in heights {
    deviation = precisions.variance(name).sqrt()
    Console.print("{name}: {height.to_fixed(3)} m, standard deviation {deviation.to_fixed(3)}")
  }
}
```

It prints this:

```text
Portal: 412.000 m, standard deviation 0.000
Adit: 408.998 m, standard deviation 0.866
Sump: 403.994 m, standard deviation 0.866
```

1. **Make the table.** Each station has an *own entry*, and each pair that a *tunnel* joins has one
   entry more. List all the tunnels that you already know of.
2. **Hold a station fixed.** Add a weight some 1e12 times a leg's to its own entry, and that weight
   times its height to its right side. Every part of the survey needs legs that lead to such a station.
   A lighter weight is just one more observation: with a weight of 1, the station has a variance of 1,
   which is added to every other station's.
3. **Add each leg,** as the loop over `legs` does. The better a leg was measured, the more weight it
   has. Use `add` and not `set`, since it keeps track of what it rounds away.
4. **Factor and solve.** If part of the survey isn't tied to a fixed station, `factor` fails and names a
   station where that showed. Every failure is a `Problem`, which prints as a sentence.
5. **Read the precisions.** They're entries of the table's inverse, with no further scaling. So a
   standard deviation is a multiple of that of a leg whose weight is 1.

demo/main.stet goes further, and extends its mine after adjusting it. You can run it here with
`stet run demo/main.stet`. It's inside the package, so it says `import skyline`, where a program of
yours says `import survey/skyline`. Before you rely on a result, read the limits near the end of this
page.

## The calls
| Call | What it does |
|-|-|
| `Table.new(stations, tunnels)` | Reserves a table of zeros, renumbered if that's smaller than the given order. |
| `set(a, b, value)`, `add(a, b, amount)` | Change a station's own entry or a tunnel's. `(a, b)` and `(b, a)` are one entry. |
| `get(a, b)` | Reads any entry. |
| `add_station(name)` | Adds a station. |
| `add_tunnel(a, b)` | Returns `already_fits`, `widened` or `renumbered`, with the bytes before and after. |
| `add_tunnels(pairs)` | Adds a whole list or none of it, and returns one such result. If any row has to grow, it always tries a renumbering. |
| `strike_out(a, b)` | Adds a tunnel's entry to both of its stations' own, and removes the tunnel. Returns the bytes `before` and `after`. |
| `renumber()` | Renumbers if that shrinks the block, and says whether it did. |
| `usage()` | Returns the bytes in use in the block and its offset table. |
| `stations()` | Lists the names in the order that you gave them. |
| `factor()` | Overwrites the block with its L D L' factors. To keep the table, write `(copy table).factor()`. |
| `Factors.solve(right_side)` | Solves from a Map by name, as often as you like. A station that's left out has a zero. |
| `Factors.solve_in_order(edit values)` | The same without name lookups, for one value a station in the order of `stations()`. |
| `Factors.precisions()` | Overwrites the block with every station's and tunnel's precision. To go on solving, write `(copy factors).precisions()`. |
| `Precisions.variance(name)` | Reads a station's own entry of the table's inverse. |
| `Precisions.covariance(a, b)` | Reads the inverse's entry for a tunnel, from either end. For `(a, a)` it's the variance. |
| `Precisions.variance_of_difference(a, b)` | Reads the two variances less twice the covariance, which is never negative. For `(a, a)` it's zero. |
| `Precisions.variances()` | Lists the variances in the order of `stations()`. |
| `Precisions.tunnels()` | Lists each tunnel once, in the order that you first gave it, with its `a`, `b`, `covariance` and `variance_of_difference`. `a` is the station that you gave earlier. |

## Other jobs

### Extending a survey
Add new stations with `add_station`, and their tunnels with `add_tunnel`. If a tunnel's entry has no
slot, the package either widens a row or renumbers the stations, and tells you which. Your values stay
exactly as they were.

If you have a run of tunnels, give them all to `add_tunnels`. If you add a long run one by one, most are
widened for without a try at renumbering (NOTES.md has the rule), so call `renumber()` afterward.

To learn how well two headings will meet, add their tunnel and leave its entry at zero. Without a tunnel,
asking for their precisions is refused as `no_tunnel`.

### Taking a leg out
You can add each of the leg's measurements again with a negative weight, which keeps its tunnel. Or you
can call `table.strike_out("Sump", "Portal")`, from either end. That adds the tunnel's entry to both
stations' own entries, whatever its sign, which in a leveling survey takes the leg's weight off both.
Either way, the right side is yours to correct. If the leg was all that tied part of the survey down,
`factor` refuses the table.

A tunnel that's struck out reads as zero, can't be set, and has no precisions. Both stations stay, and
the other tunnels keep their order. If you add it again, it's a new tunnel, which starts at zero and is
listed last. The slots that no other tunnel needs are given back. Nothing is renumbered, so `renumber()`
may shrink the block further.

A strike is refused as `unknown_station` (of two, the first), `tunnel_to_itself` or `no_tunnel`, or as
`not_finite` if an own entry would overflow.

### Sighting many points from a few bases
List the bases wherever you like. A station is *much-sighted* if it has 16 tunnels or more, and has more
tunnels than there are stations with even half as many as it. So a few bases count, and a thousand
setups with 30 shots each don't.

Every renumbering, including that of `Table.new`, also tries those stations in the last rows, with the
others both reordered and as you listed them, and takes the smallest. Each then costs at most one long
row: 5,000 points that are sighted from two bases take 160 KB.

## What's proved
The proofs cover where your numbers are kept, and stop at the arithmetic. That an answer is right, and
that a sound table is solved at all, are only tested. Time and peak memory aren't proved either: the
proofs count the bytes that `usage()` reports, and don't rule out a brief copy of the block. They rely on
the standard library's claims, including a few that it only assumes, such as that its sort works.

- Every call ends, and none panics, except for running out of memory and for two mistakes of yours,
  which are checked at run time: a `max_condition` that's below 1 or NaN, and the wrong number of values
  for `solve_in_order`.
- Every station and tunnel has a slot of its own, and so does every entry that elimination can fill.
  Factoring, solving and working out the precisions only ask the block for entries that have slots. The
  factors and the precisions report the same bytes as the table did.
- No row is longer than its tunnels need. The bytes reported are 8 for each slot and each offset.

### Building and changing a table
- `Table.new` is refused just for a repeated station, a tunnel that doesn't join two different
  stations, or too many stations. Otherwise it has just the stations and tunnels that you listed, and
  all zeros. Its block is no larger than the given order needs, and smaller if it was renumbered.
- `add_station`, `add_tunnel`, `add_tunnels` and `renumber` keep every station and tunnel, and every
  value bit for bit, under the same names. They add just what you asked for, and its entry is zero.
- `set` and `add` change just the entry that you name, and `get` returns it. They never renumber or
  change the bytes in use.
- `add_station` adds one slot, and never renumbers.
- `renumber` is accepted only if it shrinks the block, and `add_tunnel` renumbers only if that's
  smaller than widening. After `Table.new` or `renumber`, the block is no larger than this package's
  ordering would make it. That ordering gives each station a row of its own, and is never worse than
  plain reverse Cuthill-McKee. But it isn't proved to be a good one: listing the same stations in
  another order can give a far smaller block.
- `add_tunnels` is refused just if a pair is bad, with the `Problem` that `add_tunnel` gives for the
  first such pair. It says `already_fits` just if no row has to grow, and then moves nothing. Otherwise
  the block is no larger than widening or the ordering would make it, and it renumbers only if that's
  smaller than widening. It lays out at most one new block.
- `strike_out` adds the tunnel's entry to its two stations' own entries, and the tunnel then reads as
  zero and can't be set. Every station stays, every other value stays bit for bit, and the other
  tunnels stay in their order. It never renumbers, makes the block larger or lays out a new one, and it
  reports the bytes before and after. It's refused just for an unknown station, one station given
  twice, a pair with no tunnel, or an own entry that would overflow, each with its own `Problem`.
- Whether `get`, `set`, `add`, `add_station`, `add_tunnel`, `add_tunnels` or `strike_out` is accepted
  doesn't depend on the numbering, and one that's refused changes nothing.

### Factoring and solving
- Each step of factoring changes only the rows that it's working on.
- A run of 16 long rows of about the same length always qualifies to be factored together, which is
  what makes a wide survey fast. That `factor` then does them together is only tested.
- `solve` and `solve_in_order` put each station's right side in that station's row, and return that
  row's answer under its name. Every answer is finite, because that's checked on every call. A refused
  right side is left as it was.
- When `factor` or `solve_in_order` fails, it names the station of the row that the arithmetic blames.
- The factors keep a copy of every station's and tunnel's entry. Each answer is checked against those
  before it's returned, unless a bound on its errors says that there's no need.

### Reading the precisions
- `precisions` is refused only as an `overflow`, which names the station of the row where that showed,
  or an end of a tunnel whose figures aren't finite. Otherwise every figure is finite, every variance
  is above zero, and no variance of a difference is negative. That holds because it's checked on every
  call, and because a difference that rounds to below zero is given as zero.
- Whatever the numbering, you can read the figures of just the stations and tunnels that you could
  `set`. Any other pair is refused as `unknown_station` or `no_tunnel`. A tunnel's figures are the
  same from either end, bit for bit, and a station paired with itself has its variance and zero.
- The lists have each station and tunnel once, in the order that the table keeps them, with a tunnel's
  earlier station first. They hold the same figures as reading by name, bit for bit.

## What's only tested
- The factors are right, and the answers satisfy your equations. They're compared with full-matrix
  versions, and with the known heights of large surveys. That includes entries and right sides from the
  whole range of an F64, and so the arithmetic of the check and of the bound that spares it.
- The precisions are right. They're compared with the inverse of a full square, with own entries from
  1e-304 to 1e307, and on large surveys by what their differences add up to.
- A heavy weight holds a station fixed, and a `max_condition` of 1e9 keeps heights to a millimeter.
- Singular tables are refused and sound ones aren't, with the line where `max_condition` draws it. This
  is an estimate, from one or two trial solutions and a tally of what `add` rounded away, and of the
  errors that stay behind when a leg is taken out.
- The station that a refusal names is one that's at fault. That's less sure if the rest of the survey
  is itself close to `max_condition`.
- The precisions are refused only if something overflows, and the station named is where that began.
- The ordering makes rows short, wherever a few much-sighted stations are listed.
- `add_tunnel` tries a renumbering when NOTES.md says, and digging at a single face seldom renumbers.
  `add_tunnels` counts as one try, and slots that are given back don't count toward the next.
- The table keeps its tunnels in the order that you first gave them, with one that's struck out and added
  again last.
- Digging, `strike_out` and `precisions` are fast enough on large surveys. It was only measured by hand
  that neither of the last two holds a second block, even briefly.
- The other refusals give the right `Problem`, in the right words.
- A program that adds the package can be released, and the example above prints what's shown.
  slow/release.sh tries both, and takes minutes.

## Limits

### Which tables are solved
- The equations have to be positive definite, as a survey's are once every part of it is tied to a fixed
  station. Others can need rows to be exchanged, which would fill entries that have no slot.
- `factor` also refuses a table so nearly singular that an answer could be mostly rounding error, unless
  you raise its `max_condition`. A fixed station's heavy weight doesn't bring a table any nearer to that.
- A table has at most 2^32 - 1 stations, and as many tunnels, beyond which it has run out of memory. The
  block has no limit but the machine's memory.

### How many digits an answer keeps
An F64 has about 16 digits, and an accepted answer can lose about as many as `max_condition` has zeros.
So a height can be out by about `max_condition` × 4e-16 of the largest height.

| `max_condition` | Digits that can be lost | Error in heights of up to 1,000 m |
|-|-:|-:|
| 1e14, the default | 14 | up to 40 m |
| 1e9 | 9 | under 1 mm |

So to keep such heights to a millimeter, call `factor(max_condition: 1e9)`, and divide that by ten for
heights ten times as large. It refuses a single drift of more than about 20,000 legs. There, solve for
corrections to rough heights, since smaller unknowns allow a larger limit.

Most surveys lose far less. It takes a great length, or weights that are far apart: at the default, a
leg of weight 1e12 beside ones near 1 can put heights of 412 m out by 12 cm.

### What counts as rounding
- Where the sizes of your numbers could have spoiled an answer, solving puts it back into your equations,
  and corrects it until each holds to within rounding. That's a few roundings of the equation's own
  terms, or, for an error that underflow can't have caused, about 1e-12 of those terms or of the largest
  unknown.
- Each precision is right but for rounding, magnified as far as the table is ill-conditioned. A
  covariance is judged against the root of the product of its stations' variances, and a variance of the
  difference against their sum. So one that's tiny beside those may have no right digits, or be zero.
- Answers and precisions can differ by rounding from one numbering to another, and so can the verdict on
  a table that's right at `max_condition` or close to overflowing.

### Taking out a heavy leg
- An amount that you `add` is taken as exact, so take each measurement out by itself, or use
  `strike_out`. Don't add the negative of a rounded total, or a survey that's adrift may be solved. In
  one trial, a heavy leg was measured several times and taken out that way, and its tunnel was set to
  zero. Of 5,000 surveys that were left adrift, 18 were solved. None was when each measurement was taken
  out by itself.
- A value that you `set` is taken to have no more than one rounding error for its station and each tunnel
  there, and to keep those errors when you take a leg off it. After a strike, both own entries are taken
  to keep theirs even if you built them by adding. So after a leg some 1e13 times heavier than what's
  left, or less in a survey that's only weakly held, `factor` can refuse a sound table. Then `set` the
  two own entries afresh, and the tunnel's if it's still there.
- Striking out a heavy leg doesn't bring back the digits that it cost, since they're gone from its
  stations' own entries. The figures for `max_condition` above still hold, and you can `set` those two
  afresh. If you take a very heavy leg out by adding its negative, `set` its tunnel's entry too, or what
  was rounded away there can cost more digits than those figures say.
- A light leg that was rounded away before you `set` a value can't be recovered. 1e17 + 1 is just 1e17,
  so taking the heavy leg off it leaves nothing, and later answers can be wrong with no refusal.

### Very large and very small numbers
Entries and right sides can be of any size, apart from these limits. Each refusal names a station. For
an overflow, that's one where it began, and not one that it would have spread to.

- If two stations' own entries are more than 1e600 times apart, or one is below 1e-308, `factor` may
  refuse a sound table as `not_positive_definite`.
- If an answer or a step on the way to it is above 1.8e308, solving fails with `overflow`. An unknown
  below 1e-308 has fewer digits, and one below 5e-324 is zero. What it lacks can spoil its neighbors
  too, with no refusal, and by how much can depend on the numbering.
- If an equation still doesn't hold after 64 corrections, solving fails with `too_far_apart`. Each
  correction takes about as long as solving. No table is known to need that many.
- If a precision or a step on the way to one is above 1.8e308, the whole request fails with `overflow`.
  An own entry below 5.5e-309 always does that. A step can overflow when no figure would, but at the
  default `max_condition` that takes a variance of about 1e300 or more.

### Time and memory
- The ordering suits long, narrow surveys, and not ones that keep forking: 40,000 stations in a balanced
  tree take 850 MB.
- A tunnel among the newest stations is cheap, but one to an old station can cost a pass over the whole
  block. Digging at a single face, with each station added as you reach it, takes time roughly in
  proportion to the block, wherever the face starts.
- Digging at several faces by turns can take quadratic time. Two faces 20 wide, off a drift of 80,000,
  took 14 s for 80,000 stations. One call of `add_tunnels` took 0.06 s.
- `add_tunnels` takes about as long as `Table.new` on the whole survey. It briefly holds both the old
  block and the new, and so does any renumbering.
- Each `strike_out` costs a pass over the table, which is about 3 ms for 100,000 stations in a grid 20
  wide. The slots that it gives back become spare capacity for later tunnels, and aren't returned to the
  system until the block is replaced or dropped.
- `usage()` doesn't count spare capacity, the names, or what else is kept for each station and tunnel.
  To check answers with, the factors keep 8 bytes for each station and 16 for each tunnel.
- `Precisions` has the same `stations()` and `usage()` as the factors had, and keeps their block and an
  index of the tunnels. While it's worked out, it holds about 270 bytes for each row that reaches the
  columns in hand. That takes up to about three times as long as `factor`, plus the time for the index.
  If you don't ask for the precisions, they cost no time or memory.

## Speed
These are from test/large_declared.stet with the argument 1000000, on one core of a server processor,
with the stations declared in a random order. Most of the time goes on looking up names.

| Survey | Stations | Size | `new` | Filling in | `factor` | `solve` | `precisions` |
|-|-:|-:|-:|-:|-:|-:|-:|
| Branching drifts | 1,000,000 | 480 MB | 0.7 s | 0.9 s | 0.45 s | 0.27 s | 0.48 s |
| Grid 20 wide | 1,000,000 | 175 MB | 0.9 s | 1.0 s | 0.21 s | 0.20 s | 0.25 s |
| Grid 300 wide | 300,000 | 653 MB | 0.2 s | 0.7 s | 0.90 s | 0.15 s | 1.7 s |
