# Notes

## Open questions about the spec
- **What does a renumbering have to shrink?** When a new tunnel is being placed, it's compared with
  the block that widening would give, since the old block has no slot for that tunnel. So the block
  can end up larger than before the tunnel, but never larger than widening would leave it.
- **Which symmetric equations?** A survey's normal equations are positive definite, and only such
  tables are solved. Others can need rows to be exchanged, which would fill entries that have no slot.
- **Which stations are distant?** Those whose tunnel would lengthen a row by an eighth of the number
  of stations, rounded down. See the rule on trying a renumbering, below.
- **Should there be a way to add many tunnels at once?** `add_tunnel` lays the block out and reports
  its bytes each time, so a long run of tunnels to old stations takes quadratic time. A spur off each
  of 40,000 stations took 29 s. A call that took a batch could lay it out once, as `Table.new` does.

## Rules that must always hold
1. Every entry that solving can fill already has a slot, so solving never grows the block.
2. Stations are renumbered only if that makes the block smaller.
3. I always use my own station names, and which entries I can set doesn't depend on the numbering.
4. Growing or reordering the table keeps every value that I stored, bit for bit.
5. An answer satisfies my equations to within rounding, or I'm refused, whatever the sizes of the
   entries. If they don't determine one, I'm told so.
6. The bytes reported are those that the rows and their offset table take up.
7. A change that's refused leaves the table as it was.

## Other rules
- `add_tunnel` tries a renumbering for a distant tunnel. After 16 tries in quick succession, counting
  calls of `renumber`, it makes only one more each time the tunnels grow by an eighth, or even
  digging at a single face could take quadratic time. It always tries if widening since the last try
  would have doubled the block.
- A renumbering that only ties is rejected.
- Names are compared byte for byte. A repeated station is refused, and a repeated tunnel is the same
  tunnel. A tunnel can't join a station to itself. Nothing can be removed.
- A pair of stations with no tunnel can't be set, even to zero, and even where it has a slot.
- A value or a right side that's infinite or NaN is refused, and so is an answer if it or a step on the
  way to it overflows. That names a station where the overflow began, and not one that it would have
  spread to.
- What `add` has rounded away from an entry counts toward `max_condition` until that entry is `set`.
  So of two tables that hold the same values, one can be refused for how it came by them.
- A `factor` that fails has still used the table up.
- Answers can differ in their last digits from one numbering to another, and so can the verdict on a
  table that's right at `max_condition`.
- It's a caller's mistake, and panics, to give `solve_in_order` the wrong number of values, or
  `factor` a `max_condition` below 1.
- A table has at most 2^32 - 1 stations, and as many tunnels, beyond which it has run out of memory.
  The block has no limit but the machine's memory.
