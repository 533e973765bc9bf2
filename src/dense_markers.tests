import ./sites { point_at }

test "markers that a cell has room for all go in the hash" {
  points = List.filled_by(usual_cell_room, n => point_at([n, 0, 0]))
  expect split(points, 100, usual_cell_room, point => point) == (points, [])
}

test "the hash gets a few markers from all over a full cell, even if they come in a sweep" {
  points = List.filled_by(2500, n => point_at([n % 50 * 8, n / 50 * 8, 0]))
  (for_hash, _) = split(points, 100, usual_cell_room, point => point)
  expect for_hash.size < 2 * usual_cell_room
  expect points.all(point => for_hash.any(other => geometry.crowds(other, point, 100)))
}
