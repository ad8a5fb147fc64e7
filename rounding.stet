// Counts the rounding errors in each station's equation.
//
// A survey that's adrift is singular only if its entries cancel exactly. An error in one acts as a
// weak tie to a fixed point, so factoring has to know how large a tie could be mere error. Errors
// have three sources, and a station is charged for the worst of them.
//
// 1. Lost: what `add` and `strike_out` round away. Those sums are made here, so each loss is known
//    exactly, and opposite ones make up for one another.
// 2. Assumed: what the caller rounded away in summing a value. That can't be seen, so a station is
//    allowed one rounding for itself and one for each tunnel. They go by the size of its own entry,
//    or of a value that was set and was larger, since they stay when a heavy leg is added back out.
// 3. Inherited: what was assumed before a strike. It stays for the same reason, but the tunnel and
//    its tally are gone, so it can't be worked out later and is put by as one amount.
//
// So what stays when a leg comes off is always an assumed error, and one rule caps it: no error
// larger than what's left of the entry can pass for a tie. A leg that leaves nothing behind can
// then be measured again, however heavy it was. Setting an entry clears all three for that entry.
//
// Source 2 is kept as a size and source 3 as an amount, and one number can't do for both. The first
// is multiplied by the tunnels that a station has when it's factored, and the second isn't.

must not panic

import ./shape { Link, are_among }

// An entry that can be written, by its station's id or its tunnel's position.
pub type Entry = station(Size) | tunnel(Size)

// What's known of the errors in one entry, since it was last set.
pub type Tally {
  lost: F64 = 0.0,
  // The size that its assumed roundings go by, if that's more than the entry's own.
  set_size: F64 = 0.0,
}

fn Tally.note_sum(edit self, value: F64, amount: F64) {
  @lost += lost_in_sum(value, amount)

  // At this cap, one rounding is as large as what's left.
  left = ((value + amount) + @lost).abs()
  @set_size = min(@set_size, left / F64.epsilon())
}

// Returns exactly what a + b rounds away (Dekker).
fn lost_in_sum(a: F64, b: F64) -> F64 {
  (large, small) = if a.abs() >= b.abs() { (a, b) } else { (b, a) }
  small - ((large + small) - large)
}

pub type Losses {
  pub readonly by_station: List<Tally>,
  pub readonly by_tunnel: List<Tally>,
  // It's by station, and few have any. Its sign isn't known, so no loss can make up for it.
  inherited: Map<Size, F64> = Map(),
}
  claim every id, _ in @inherited { id < @by_station.size }

pub fn Losses.new(stations: Size, tunnels: Size) -> Losses {
  Losses { by_station: List.filled(stations, Tally {}), by_tunnel: List.filled(tunnels, Tally {}) }
}

pub fn Losses.add_station(edit self) { @by_station.push(Tally {}) }

pub fn Losses.add_tunnel(edit self) { @by_tunnel.push(Tally {}) }

// Notes that an entry has been given a new value, which owes nothing to its old one.
pub fn Losses.note_set(edit self, entry: Entry, value: F64) {
  proved require @has(entry)

  tally = Tally { set_size: value.abs() }
  match entry {
    :station(id) => {
      @by_station[id] = tally
      @inherited.swap_remove(id)
    }
    :tunnel(at) => @by_tunnel[at] = tally
  }
}

// Notes that an entry has become value + amount, which is finite.
pub fn Losses.note_sum(edit self, entry: Entry, value: F64, amount: F64) {
  proved require @has(entry)

  match entry {
    :station(id) => @by_station[id].note_sum(value, amount)
    :tunnel(at) => @by_tunnel[at].note_sum(value, amount)
  }
}

// One of a struck tunnel's stations, as it was before the strike. `tunnels` includes that tunnel.
pub data StruckEnd { id: Size, own: F64, tunnels: Size }

// Notes that the tunnel at `at` is gone, and that its entry, `value`, has been added to the own
// entry at each of its ends.
pub fn Losses.note_strike(edit self, at: Size, value: F64, ends: [StruckEnd]) {
  proved require @has(:tunnel(at)), every end in ends { @has(:station(end.id)) }

  claim @by_station.size == old @by_station.size and @by_tunnel.size == old @by_tunnel.size - 1

  tunnel = @by_tunnel.remove(at)
  for end in ends {
    edit station = @by_station[end.id]
    assumed = F64(end.tunnels + 1) * F64.epsilon() * max(end.own.abs(), station.set_size)
    handed_on = (@inherited.get(end.id) else 0.0) + F64.epsilon() * tunnel.set_size
    left = (end.own + value).abs()
    @inherited[end.id] = min(max(assumed, handed_on), left)

    // The order matters. The sum can lower the `set_size` that was read above, and its cap goes by
    // the station's own losses, without the tunnel's.
    station.note_sum(end.own, value)
    station.lost += tunnel.lost
  }
}

// Returns each station's error as a share of its own entry, in units of one ordinary rounding. That
// means nothing for an own entry that isn't positive, which no table that can be factored has.
pub fn Losses.roundings(self, own_entries: [F64], links: [Link]) -> List<F64> {
  proved require own_entries.size == @by_station.size, links.size == @by_tunnel.size
  proved require are_among(links, own_entries.size)

  claim result.size == own_entries.size

  var roundings = @assumed_roundings(own_entries, links)
  for id, share in @lost_shares(own_entries, links) {
    roundings[id] = max(roundings[id], share / F64.epsilon())
  }

  for id, amount in @inherited {
    roundings[id] = max(roundings[id], amount / own_entries[id] / F64.epsilon())
  }

  roundings
}

// Returns what's been lost from each station's entries, as a share of its own.
fn Losses.lost_shares(self, own_entries: [F64], links: [Link]) -> List<F64> {
  proved require own_entries.size == @by_station.size, links.size == @by_tunnel.size
  proved require are_among(links, own_entries.size)

  claim result.size == own_entries.size

  var shares = List.filled_by(own_entries.size, id => @by_station[id].lost.abs() / own_entries[id])
  for at, tally in @by_tunnel {
    if tally.lost == 0.0 { continue }
    link = links[at]
    share = share_of_both(tally.lost.abs(), own_entries[link.a], own_entries[link.b])
    for id in [link.a, link.b] { shares[id] += share }
  }

  shares
}

// Returns how many roundings each station is allowed for sums that the caller made.
fn Losses.assumed_roundings(self, own_entries: [F64], links: [Link]) -> List<F64> {
  proved require own_entries.size == @by_station.size, links.size == @by_tunnel.size
  proved require are_among(links, own_entries.size)

  claim result.size == own_entries.size

  var counts = List.filled(own_entries.size, 1.0)
  var sizes = List.filled_by(own_entries.size, id => {
    max(coarseness(own_entries[id]), @by_station[id].set_size / own_entries[id])
  })

  for at, link in links {
    for id in [link.a, link.b] { counts[id] += 1.0 }

    // An ordinary tunnel has nothing to add, and is spared the time that roots take.
    (tally, own_a, own_b) = (@by_tunnel[at], own_entries[link.a], own_entries[link.b])
    if tally.lost == 0.0 and tally.set_size <= min(own_a, own_b) { continue }
    size = share_of_both(tally.set_size, own_a, own_b)
    for id in [link.a, link.b] { sizes[id] = max(sizes[id], size) }
  }

  // A rounding of a larger value counts as that many ordinary ones.
  for id, size in sizes { counts[id] *= size }
  counts
}

// Returns an amount in a tunnel's entry as a share of its stations' own entries, which counts for
// both. It's zero if either isn't positive, or the other station could be blamed for that.
fn share_of_both(amount: F64, own_a: F64, own_b: F64) -> F64 {
  if min(own_a, own_b) <= 0.0 { 0.0 } else { amount / own_a.sqrt() / own_b.sqrt() }
}

// How many times larger a share of this number one rounding is than usual. The very smallest
// numbers are evenly spaced, and so have fewer digits. A quotient as small as those would be slow.
fn coarseness(number: F64) -> F64 { F64.smallest_normal() / min(number, F64.smallest_normal()) }

pub spec fn Losses.has(self, entry: Entry) -> Bool {
  match entry {
    :station(id) => id < @by_station.size
    :tunnel(at) => at < @by_tunnel.size
  }
}
