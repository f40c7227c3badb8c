import math { pi }
import random
import ../direction { Direction }

fn Tiling.tiles_around(self, ticks: Ticks) -> List<Int> {
  var tiles = List<Int>()
  @each_run_around(ticks, (first, last) => {
    for tile in first..=last { tiles.push(tile) }
  })

  tiles
}

const five = i32(5 << 25)

test "a direction within reach is in exactly one of the tiles around" (seed: u32) {
  var rng = random.new(seed)
  for reach in [1e-9, 0.1, 0.4, pi / 2.0, 2.0, 4.0] {
    tiling = Tiling(1 << rng.between(4, 20), -five, five, reach)
    for _ in 0..20 {
      from = Direction { rapidity: 12.0 * rng.float() - 6.0, azimuth: tau * rng.float() - pi }
      heading = F64(rng.below(8)) * tau / 8.0
      to = Direction {
        rapidity: from.rapidity + reach * heading.cos(),
        azimuth: (from.azimuth + pi + reach * heading.sin()).floor_mod(tau) - pi,
      }

      tiles = tiling.tiles_around(Ticks.of(from))
      expect tiles.size <= 9 and tiles.all(tile => 0 <= tile < tiling.size())
      expect tiles.count(tile => tile == tiling.tile_of(Ticks.of(to))) == 1
    }
  }
}

test "there are never more tiles than clusters, whatever the reach" {
  tiling = Tiling(1000, each(-five, five), five, each(1e-300, 0.4, 1e300))
  expect 1 <= tiling.size() <= 1000
}

expect Tiling(2000, -five, five, 0.4).size() == 15 * 25
