test "there are four rows for each unit of the limit, rounded up" {
  (limit, rows) = each((0.5, 2), (0.51, 3), (1.0, 4), (2.4, 10), (10.0, 40))
  expect Band(limit).cell_count() == 12 * rows
  expect Band(limit).cell_area().is_near(2.0 * limit / F64(rows) * pi / 6.0, 1e-15)
}

test "the band's corners are in its first and last cells" {
  limit = each(0.5, 0.7, 10.0)
  (band, edge) = (Band(limit), limit.nextafter(0.0))
  expect band.cell_of(Direction { rapidity: -edge, azimuth: -pi }) == 0
  expect band.cell_of(Direction { rapidity: edge, azimuth: pi }) == band.cell_count() - 1
}
