# Notes

## Open questions about the spec
None.

## Rules that must always hold
1. Every entry that solving or working out the precisions needs already has a slot, so neither grows
   the block.
2. Stations are renumbered only if that makes the block smaller, so a tie is rejected. For new tunnels,
   that's smaller than widening would leave it, since the old block has no slots for them.
3. I always use my own station names. Which entries I can set, which precisions I can read, and how
   they're listed never depend on the numbering.
4. Growing or reordering the table keeps every value that I stored, bit for bit.
5. Whatever the sizes of the entries, every answer satisfies my equations and every precision is finite
   and right, to within rounding, or I'm refused. A variance is above zero, and a variance of a
   difference is never below it. If my equations don't determine an answer, I'm told so: rounding error
   never passes for a tie to a fixed station, whether I take a leg out by striking it or by adding its
   negative. README.md's limits say where this ends.
6. The bytes reported are those that the rows and their offset table take up, and no row is longer than
   its tunnels need.
7. A change that's refused leaves the table as it was. A list of tunnels goes in whole or not at all.
8. Striking out a tunnel changes only its entry and its two stations' own entries, and the other tunnels
   keep their order. It never renumbers or makes the block larger.

## Other rules

### Names and refusals
- Names are compared byte for byte. A repeated tunnel is the same tunnel. A station can't be removed.
- A pair of stations with no tunnel can't be set, even to zero, and even where it has a slot.
- A value or a right side that's infinite or NaN is refused.
- A call with two slips is refused for a station before a tunnel, and for either before a number. Of two
  unknown names, it's the first. Of two bad numbers in a right side, it's the earlier in `stations()`.
  In a list of tunnels, the first bad pair decides.
- If a strike would overflow an own entry, the refusal names that entry, or if both would overflow, that
  of the station that I named first.
- If a tunnel's variance of the difference overflows and no station's variance does, the refusal names
  that tunnel's station with the larger variance, or in a tie the one that I gave earlier.
- If `factor` refuses a table in which an own entry is above zero but could be mostly rounding error, it
  names such a station.
- A `factor` that fails has still used the table up, and a `precisions` that fails, the factors.

### When a renumbering is tried
- `add_tunnel` tries one for a distant tunnel, which is one that would lengthen a row by an eighth of
  the number of stations, rounded down. After 16 tries in quick succession, counting those of `renumber`
  and `add_tunnels`, it makes only one more each time the tunnels grow by an eighth.
- It always tries if widening since the last try would have doubled the block. If it has no tries left
  then, it numbers the stations back from the newest, and not from a far end.
- The try that `add_tunnels` makes counts as one, and is made however many came before. The list's new
  tunnels first earn tries back, as if they'd been added one by one. If it then widens, that counts as
  widening since the last try.
- A strike neither uses a try nor earns one. The slots that it gives back are taken off the widening
  since the last try, down to none, and tunnels grow only by what's added less what's struck out.

### What counts toward `max_condition`
Each of these counts until the entry is `set` again. So of two tables that hold the same values, one can
be refused for how it came by them.
- What `add` has rounded away from an entry counts. When a tunnel is struck out, both of its stations
  take on what was rounded away from its entry and in adding that.
- An entry that I `set` keeps the roundings that it's allowed, however much I then take off it. A
  tunnel's entry is allowed as many as its stations' own. Each counts for no more than the least that
  has been left of the entry, so one that's emptied starts afresh.
- After a strike, each station keeps the errors that its own entry and the tunnel's were taken to have
  before, up to the size of what's left.

### Time
- Working out the precisions of a large survey takes at most about ten times as long as factoring, plus
  about as long as making the table.
