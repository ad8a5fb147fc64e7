// Keeps track of how much rounding error each station's equation has in it.
//
// A survey that's adrift is singular only if its entries cancel exactly. An error in one acts as a
// weak tie to a fixed point, so factoring has to know how large a tie could be mere error.

must not panic

import ./shape { Link, are_among }

// An entry that can be written, by its station's id or its tunnel's position.
pub type Entry = station(Size) | tunnel(Size)

// What's known of the errors in one entry.
pub type Tally {
  // What adding has rounded away since the entry was last set.
  lost: F64 = 0.0,
  // The size of the value that it was set to. If the caller summed that, it has errors in
  // proportion, which stay when a heavy leg's weight comes off.
  set_size: F64 = 0.0,
}

fn Tally.note_sum(edit self, value: F64, amount: F64) {
  @lost += lost_in_sum(value, amount)

  // No error larger than what's left can pass for a tie. So a leg that leaves nothing behind can be
  // measured again, however heavy it was.
  left = ((value + amount) + @lost).abs()
  @set_size = min(@set_size, left / F64.epsilon())
}

pub type Losses {
  pub readonly by_station: List<Tally>,
  pub readonly by_tunnel: List<Tally>,
  // How much error a station's own entry may have kept from before a tunnel was struck out. Its
  // sign isn't known, so no loss can make up for it. Few stations have any.
  doubts: Map<Size, F64> = Map(),
}
  claim every id, _ in @doubts { id < @by_station.size }

pub fn Losses.new(stations: Size, tunnels: Size) -> Losses {
  Losses { by_station: List.filled(stations, Tally {}), by_tunnel: List.filled(tunnels, Tally {}) }
}

pub fn Losses.add_station(edit self) { @by_station.push(Tally {}) }

pub fn Losses.add_tunnel(edit self) { @by_tunnel.push(Tally {}) }

// Notes that a tunnel is gone. Its entry was added to its stations' own, and so is what it had
// lost.
pub fn Losses.remove_tunnel(edit self, at: Size, link: Link) {
  proved require @has(:tunnel(at)), @has(:station(link.a)), @has(:station(link.b))

  lost = @by_tunnel.remove(at).lost
  for id in [link.a, link.b] { @by_station[id].lost += lost }
}

// Notes that an entry has been given a new value, which owes nothing to its old one.
pub fn Losses.note_set(edit self, entry: Entry, value: F64) {
  proved require @has(entry)

  tally = Tally { set_size: value.abs() }
  match entry {
    :station(id) => {
      @by_station[id] = tally
      @doubts.swap_remove(id)
    }
    :tunnel(at) => @by_tunnel[at] = tally
  }
}

// Notes that an entry has become value + amount, which is finite.
pub fn Losses.note_sum(edit self, entry: Entry, value: F64, amount: F64) {
  proved require @has(entry)

  match entry {
    :station(id) => @by_station[id].note_sum(value, amount)
    :tunnel(at) => @by_tunnel[at].note_sum(value, amount)
  }
}

// Notes that the entry of the tunnel at `at` has been added to the own entry of a station that had
// this many.
//
// If the caller summed either entry, it has errors that no loss records. They stay when a heavy
// leg's weight comes off, and could then pass for a tie, though for none larger than what's left.
pub fn Losses.note_strike(edit self, at: Size, id: Size, tunnels: Size, own: F64, value: F64) {
  proved require @has(:tunnel(at)), @has(:station(id))

  assumed = F64(tunnels + 1) * F64.epsilon() * max(own.abs(), @by_station[id].set_size)
  inherited = (@doubts.get(id) else 0.0) + F64.epsilon() * @by_tunnel[at].set_size
  @doubts[id] = min(max(assumed, inherited), (own + value).abs())
  @note_sum(:station(id), own, value)
}

// Returns exactly what a + b rounds away (Dekker).
fn lost_in_sum(a: F64, b: F64) -> F64 {
  (large, small) = if a.abs() >= b.abs() { (a, b) } else { (b, a) }
  small - ((large + small) - large)
}

// Returns each station's error as a share of its diagonal, in units of one ordinary rounding. That
// means nothing for a diagonal that isn't positive, which no table that can be factored has.
pub fn Losses.roundings(self, diagonals: [F64], links: [Link]) -> List<F64> {
  proved require diagonals.size == @by_station.size, links.size == @by_tunnel.size
  proved require are_among(links, diagonals.size)

  claim result.size == diagonals.size

  // A caller who sums a value before setting it typically has a term for each tunnel. Each term's
  // rounding goes by the diagonal, or by a value that was set there and was larger.
  var terms = List.filled(diagonals.size, 1.0)
  var term_size = List.filled_by(diagonals.size, id => {
    max(coarseness(diagonals[id]), @by_station[id].set_size / diagonals[id])
  })

  var lost = List.filled_by(diagonals.size, id => @by_station[id].lost.abs() / diagonals[id])
  for at, link in links {
    for id in [link.a, link.b] { terms[id] += 1.0 }
    (tally, a, b) = (@by_tunnel[at], diagonals[link.a], diagonals[link.b])
    is_ordinary = tally.lost == 0.0 and tally.set_size <= min(a, b)
    if is_ordinary or min(a, b) <= 0.0 { continue }
    for id in [link.a, link.b] {
      lost[id] += tally.lost.abs() / a.sqrt() / b.sqrt()
      term_size[id] = max(term_size[id], tally.set_size / a.sqrt() / b.sqrt())
    }
  }

  for id, doubt in @doubts { lost[id] = max(lost[id], doubt / diagonals[id]) }

  List.filled_by(diagonals.size, id => max(terms[id] * term_size[id], lost[id] / F64.epsilon()))
}

// How many times larger a share of this number one rounding is than usual. The very smallest
// numbers are evenly spaced, and so have fewer digits. A quotient as small as those would be slow.
fn coarseness(number: F64) -> F64 { F64.smallest_normal() / min(number, F64.smallest_normal()) }

pub spec fn Losses.has(self, entry: Entry) -> Bool {
  match entry {
    :station(id) => id < @by_station.size
    :tunnel(at) => at < @by_tunnel.size
  }
}
