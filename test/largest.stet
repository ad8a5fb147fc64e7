// Times a hub with 200,000 spokes, and a grid of a million stations.

import random
import ./mines

fn main() {
  var rng = random.new(1)
  for mine in [mines.hub(200_000), mines.room_and_pillar(20, 50_000)] {
    mines.run(mine, :declared, edit rng)
  }
}
