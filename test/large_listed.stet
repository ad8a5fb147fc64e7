// Times large surveys that get their tunnels in two lists.
// Its optional argument is the number of stations.

import ./mines

fn main() { mines.run_each_shape(:listed) }
