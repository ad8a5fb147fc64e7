# Notes

## Open questions about the spec
- **What does a renumbering have to shrink?** When a new tunnel is being placed, it's compared with
  the block that widening would give, since the old block has no slot for that tunnel. So the block
  can end up larger than before the tunnel, but never larger than widening would leave it.
- **Which symmetric equations?** A survey's normal equations are positive definite, and only such
  tables are solved. Others can need rows to be exchanged, which would fill entries that have no slot.

## Rules that must always hold
1. Every entry that solving can fill already has a slot, so solving never grows the block.
2. Stations are renumbered only if that makes the block smaller.
3. I always use my own station names, and which calls are accepted doesn't depend on the numbering.
4. Growing or reordering the table keeps every value that I stored, bit for bit.
5. An answer satisfies my equations, to within rounding. If they don't determine one, I'm told so.
6. The bytes reported are those that the rows and their offset table take up.
7. A change that's refused leaves the table as it was.
