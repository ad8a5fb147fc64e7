// Times large surveys that are dug a tunnel at a time.
// Its optional argument is the number of stations.

import ./mines

fn main() { mines.run_each_shape(:dug) }
