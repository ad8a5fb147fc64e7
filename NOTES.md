# Notes

## Open questions about the spec
None.

## Rules that must always hold
1. Every entry that solving can fill already has a slot, so solving never grows the block.
2. Stations are renumbered only if that makes the block smaller. For new tunnels, that's smaller than
   widening would leave it, since the old block has no slots for them. So the block can grow as it's
   renumbered, but a tunnel or a list of them never leaves it larger than widening would.
3. I always use my own station names, and which entries I can set doesn't depend on the numbering.
4. Growing or reordering the table keeps every value that I stored, bit for bit.
5. An answer satisfies my equations to within rounding, or I'm refused, whatever the sizes of the
   entries. If they don't determine one, I'm told so.
6. The bytes reported are those that the rows and their offset table take up.
7. A change that's refused leaves the table as it was. A list of tunnels goes in whole or not at all.
8. Every precision is finite and right to within rounding, or I'm refused, whatever the sizes of the
   entries. A station's variance is above zero, and a variance of a difference is never below it.
9. Every entry that working out the precisions needs already has a slot, so it never grows the block.
10. Which precisions I can read, and how they're listed, never depends on the numbering.
11. Striking out a tunnel changes only its entry and its two stations' own entries. Every other value
    stays, bit for bit, and the other tunnels keep their order.
12. Striking out a tunnel never renumbers or makes the block larger, and leaves no row longer than its
    tunnels need.
13. Rounding error never passes for a tie to a fixed station, whether I take a leg out by striking it or
    by adding its negative.

## Other rules
- Only positive definite equations are solved. Others can need rows to be exchanged, which would fill
  entries that have no slot.
- A tunnel is distant if it would lengthen a row by an eighth of the number of stations, rounded down.
- `add_tunnel` tries a renumbering for a distant tunnel. After 16 tries in quick succession, counting
  those of `renumber` and `add_tunnels`, it makes only one more each time the tunnels grow by an
  eighth, or even digging at a single face could take quadratic time. It always tries if widening
  since the last try would have doubled the block. If it has no tries left then, it numbers the stations
  back from the newest, and not from a far end, so that digging on at that face stays cheap.
- `add_tunnels` makes one try if any row has to grow, however short the tunnels and however many tries
  came before, and otherwise none. Its new tunnels earn tries back as if they'd been added one by one
  before that try. If it then widens, that counts as widening since the last try.
- Striking out a tunnel neither uses a try nor earns one. The slots that it gives back are taken off
  the widening since the last try, down to none, and tunnels grow only by what's added less what's
  struck out.
- A list of tunnels is refused with the `Problem` that `add_tunnel` gives for its first bad pair.
- A renumbering that only ties is rejected.
- Names are compared byte for byte. A repeated station is refused, and a repeated tunnel is the same
  tunnel. A tunnel can't join a station to itself. A station can't be removed.
- A pair of stations with no tunnel can't be set, even to zero, and even where it has a slot.
- A value or a right side that's infinite or NaN is refused, and so is an answer if it or a step on the
  way to it overflows. That names a station where the overflow began, and not one that it would have
  spread to.
- A tunnel isn't struck out if one of its stations' own entries would overflow. That's refused as
  `not_finite` for that own entry, or if both would, for the station that I named first.
- What `add` has rounded away from an entry counts toward `max_condition` until that entry is `set`.
  So of two tables that hold the same values, one can be refused for how it came by them.
- An entry that I `set` keeps the errors that it's allowed, however much I then take off it, until it's
  `set` again. A tunnel's entry is allowed as many roundings as its stations' own. Each rounding counts
  for no more than the least that has been left of the entry, so one that's emptied starts afresh.
- When a tunnel is struck out, each of its stations takes on what was rounded away from the tunnel's
  entry and in adding it. The station also keeps the errors that the two entries were taken to have
  before, up to the size of what's left. Both count toward `max_condition` until that own entry is `set`.
- If `factor` refuses a table in which an own entry is above zero but could be mostly rounding error, it
  names such a station.
- A `factor` that fails has still used the table up, and a `precisions` that fails, the factors.
- If every station's variance is in range and a tunnel's variance of the difference overflows, the
  refusal names that tunnel's station with the larger variance, or in a tie the one that I gave earlier.
- Reading a precision for two unknown names is refused for the first.
- Working out the precisions of a large survey takes at most about ten times as long as factoring, plus
  about as long as making the table. If I don't ask for them, they cost no time or memory.
- Answers and precisions can differ by rounding from one numbering to another, and so can the verdict on
  a table that's right at `max_condition` or close to overflowing. Beside an unknown that's too small
  to be held, answers can differ by more.
- It's a caller's mistake, and panics, to give `solve_in_order` the wrong number of values, or
  `factor` a `max_condition` below 1.
- A table has at most 2^32 - 1 stations, and as many tunnels, beyond which it has run out of memory.
  The block has no limit but the machine's memory.
