// Keeps track of how much rounding error each station's equation has in it.
//
// A survey that's adrift is singular only if its entries cancel exactly. An error in one acts as a
// weak tie to a fixed point, so factoring has to know how large a tie could be mere error.

must not panic

import ./shape { Link, are_among }

// An entry that can be written, by its station's id or its tunnel's position.
pub type Entry = station(Size) | tunnel(Size)

pub type Losses {
  // What adding has rounded away from each entry since it was last set.
  pub readonly by_station: List<F64>,
  pub readonly by_tunnel: List<F64>,
  // How much error a station's own entry may have kept from before a tunnel was struck out. Its
  // sign isn't known, so no loss can make up for it. Few stations have any.
  doubts: Map<Size, F64> = Map(),
}
  claim every id, _ in @doubts { id < @by_station.size }

pub fn Losses.new(stations: Size, tunnels: Size) -> Losses {
  Losses { by_station: List.filled(stations, 0.0), by_tunnel: List.filled(tunnels, 0.0) }
}

pub fn Losses.add_station(edit self) { @by_station.push(0.0) }

pub fn Losses.add_tunnel(edit self) { @by_tunnel.push(0.0) }

// Notes that a tunnel is gone. Its entry was added to its stations' own, and so is what it had
// lost.
pub fn Losses.remove_tunnel(edit self, at: Size, link: Link) {
  proved require @has(:tunnel(at)), @has(:station(link.a)), @has(:station(link.b))

  lost = @by_tunnel.remove(at)
  for id in [link.a, link.b] { @by_station[id] += lost }
}

// Notes that an entry has been given a new value, which owes nothing to its old one.
pub fn Losses.note_set(edit self, entry: Entry) {
  proved require @has(entry)

  match entry {
    :station(id) => {
      @by_station[id] = 0.0
      @doubts.swap_remove(id)
    }
    :tunnel(at) => @by_tunnel[at] = 0.0
  }
}

// Notes that an entry has become value + amount, which is finite.
pub fn Losses.note_sum(edit self, entry: Entry, value: F64, amount: F64) {
  proved require @has(entry)

  match entry {
    :station(id) => @by_station[id] += lost_in_sum(value, amount)
    :tunnel(at) => @by_tunnel[at] += lost_in_sum(value, amount)
  }
}

// Notes that a tunnel's entry has been added to the own entry of a station that had this many.
//
// If the caller summed that own entry, it has errors that no loss records. They stay when a heavy
// leg's weight comes off, and could then pass for a tie, though for none larger than what's left.
pub fn Losses.note_strike(edit self, id: Size, tunnels: Size, own: F64, value: F64) {
  proved require @has(:station(id))

  @note_sum(:station(id), own, value)
  assumed = F64(tunnels + 1) * F64.epsilon() * own.abs()
  @doubts[id] = min(max(assumed, @doubts.get(id) else 0.0), (own + value).abs())
}

// Returns exactly what a + b rounds away (Dekker).
fn lost_in_sum(a: F64, b: F64) -> F64 {
  (large, small) = if a.abs() >= b.abs() { (a, b) } else { (b, a) }
  small - ((large + small) - large)
}

// Returns each station's error as a share of its diagonal, in units of one ordinary rounding. That
// means nothing unless the diagonals are positive, as they are in any table that can be factored.
pub fn Losses.roundings(self, diagonals: [F64], links: [Link]) -> List<F64> {
  proved require diagonals.size == @by_station.size, links.size == @by_tunnel.size
  proved require are_among(links, diagonals.size)

  claim result.size == diagonals.size

  // A caller who sums a diagonal before setting it typically has a term for each tunnel.
  var terms = List.filled(diagonals.size, 1.0)
  var lost = List.filled_by(diagonals.size, id => @by_station[id].abs() / diagonals[id])
  for at, link in links {
    for id in [link.a, link.b] { terms[id] += 1.0 }
    if @by_tunnel[at] == 0.0 { continue }
    share = @by_tunnel[at].abs() / diagonals[link.a].sqrt() / diagonals[link.b].sqrt()
    for id in [link.a, link.b] { lost[id] += share }
  }

  for id, doubt in @doubts { lost[id] = max(lost[id], doubt / diagonals[id]) }

  List.filled_by(diagonals.size, id => {
    max(terms[id] * coarseness(diagonals[id]), lost[id] / F64.epsilon())
  })
}

// How many times larger a share of this number one rounding is than usual. The very smallest
// numbers are evenly spaced, and so have fewer digits. A quotient as small as those would be slow.
fn coarseness(number: F64) -> F64 { F64.smallest_normal() / min(number, F64.smallest_normal()) }

pub spec fn Losses.has(self, entry: Entry) -> Bool {
  match entry {
    :station(id) => id < @by_station.size
    :tunnel(at) => at < @by_tunnel.size
  }
}
