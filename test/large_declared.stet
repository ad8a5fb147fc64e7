// Times large surveys that are declared all at once.
// Its optional argument is the number of stations.

import ./mines

fn main() { mines.run_each_shape(:declared) }
