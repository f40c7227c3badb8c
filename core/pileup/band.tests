import random

test "there are four rows for each unit of the limit, rounded up" {
  (limit, rows) = each((0.5, 2), (0.51, 3), (1.0, 4), (2.4, 10), (10.0, 40))
  expect Band(limit).cell_count() == 12 * rows
  expect Band(limit).cell_area().is_near(2.0 * limit / F64(rows) * pi / 6.0, 1e-15)
}

test "the band's corners are in its first and last cells" {
  limit = each(0.5, 0.7, 10.0)
  (band, edge) = (Band(limit), limit.nextafter(0.0))
  expect band.cell_of(Direction { rapidity: -edge, azimuth: -pi }) == 0
  expect band.cell_of(Direction { rapidity: edge, azimuth: pi }) == band.cell_count() - 1
}

test "a look around a direction meets each probe within reach once, also across ±π" (seed: u32) {
  var rng = random.new(seed), met = List<Probe>()
  band = Band(0.5 + rng.float())
  from = Direction { rapidity: 3.0 * rng.float() - 1.5, azimuth: tau * rng.float() - pi }
  reach = if rng.chance(0.1) { F64.infinity() } else { 4.0 * rng.float().powi(2) }
  band.each_run_around(from, reach, (start, end) => {
    for probe in start..end { met.push(probe) }
  })

  expect met.sorted() == List
    .filled_by(band.probe_count(), at => Size(at))
    .filter(probe => from.separation(band.direction_of(probe)) <= reach)
}
