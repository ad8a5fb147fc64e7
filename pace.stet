// Decides when a new tunnel is worth a try at renumbering. It affects only time and size.
//
// A try visits every tunnel. Trying for each distant one would make a long run of them quadratic,
// and such runs are ordinary: a renumbering can put a working face far from the last row, where new
// stations go, so that its very next tunnel is distant again.
//
// A few such tunnels can double the block, which forces a try even when there are none left. So
// that try numbers the face last, or it would only lead to another.

import ./ordering { Root }

// A tunnel is distant if it lengthens a row by at least this share of the stations.
const distant_share = 8

// How many tries can be made one straight after another.
const burst = 16

// A try is earned back each time that the tunnels grow by this share.
const growth_share = 8

type Tries = Int where 0 <= it <= burst

pub type Pace {
  // The slots that widening has added since the last try, less those given back.
  pub readonly widened_by: Size,
  tries_left: Tries,
  // How many tunnels there were when the next try began to be earned.
  earning_from: Size,
}

pub fn Pace.new() -> Pace { Pace { widened_by: 0, tries_left: burst, earning_from: 0 } }

// Whether to try renumbering before adding `extra` slots to a block that has `slots`.
pub fn Pace.is_worth_trying(self, extra: Size, slots: Size, stations: Size) -> Bool {
  is_distant = extra >= stations / distant_share
  would_double = @widened_by + extra >= slots - @widened_by
  would_double or (is_distant and @tries_left > 0)
}

// Where the next try for a tunnel should number the stations from.
pub fn Pace.root(self) -> Root {
  if @tries_left > 0 { :far_end } else { :newest }
}

// Notes a new tunnel, which has brought their number to `tunnels`.
pub fn Pace.note_tunnel(edit self, tunnels: Size) {
  if @tries_left < burst and tunnels > @earning_from + @earning_from / growth_share {
    @tries_left += 1
    @earning_from = tunnels
  }
}

pub fn Pace.note_widening(edit self, extra: Size) {
  // The total has to fit its type. It always does, since it's never more than the block's slots.
  require @widened_by + extra <= Size.largest()

  @widened_by += extra
}

pub fn Pace.note_narrowing(edit self, spare: Size) { @widened_by = max(@widened_by - spare, 0) }

// Notes a try at renumbering, whether or not it's accepted.
pub fn Pace.note_try(edit self, tunnels: Size) {
  // A table relies on this to keep `widened_by` within its block, which a try may shrink.
  claim @widened_by == 0

  @widened_by = 0
  if @tries_left == burst { @earning_from = tunnels }
  @tries_left = max(@tries_left - 1, 0)
}
