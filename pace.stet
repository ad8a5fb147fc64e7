// Decides when a new tunnel is worth a try at renumbering. It affects only time and size.
//
// A try visits every tunnel. Trying for each distant one would make a long run of them quadratic,
// and such runs are ordinary: a renumbering can put a working face far from the last row, where new
// stations go, so that its very next tunnel is distant again.

// A tunnel is distant if it lengthens a row by at least this share of the stations.
const distant_share = 8

// How many tries can be made one straight after another.
const burst = 16

// After a burst, how many visits each new tunnel pays for.
const visits_per_tunnel = 8

pub type Pace {
  // The slots that widening has added since the last try.
  widened_by: Int,
  // The visits that tries have made, and that new tunnels haven't yet paid for.
  debt: Int,
}

pub fn Pace.new() -> Pace { Pace { widened_by: 0, debt: 0 } }

// Whether to try renumbering before adding `extra` slots to a block that has `slots`.
pub fn Pace.is_worth_trying(self, extra: Int, slots: Int, stations: Int, tunnels: Int) -> Bool {
  is_distant = extra >= stations / distant_share
  would_double = @widened_by + extra >= slots - @widened_by
  would_double or (is_distant and @debt < burst * tunnels)
}

pub fn Pace.note_tunnel(edit self) { @debt = max(@debt - visits_per_tunnel, 0) }

pub fn Pace.note_widening(edit self, extra: Int) { @widened_by += extra }

pub fn Pace.note_try(edit self, tunnels: Int) {
  @widened_by = 0
  @debt += tunnels
}
