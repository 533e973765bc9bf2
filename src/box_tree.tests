import sim
import ./decimal
import ./geometry { Spacing }
import ./sites { any_point_at_the_edge, any_points, point_at }

fn expect_found_plainly(tree: BoxTree, points: [Point], point: Point, spacing: Spacing) {
  close = points.filter(other => geometry.crowds(other, point, spacing))
  match tree.find_within(point, i128(spacing) * spacing) {
    some(found) => expect close.has(found)
    none => expect close == []
  }
}

test "a close point is found just when a plain list has one" (_seed: u64) {
  points = any_points(Sim.below(200), sim.one_of([[0; 3], [1, 0, 2], [300, 300, 2], [9, 90, 900]]))
  far = any_points(Sim.below(3), [1000; 3])
  tree = BoxTree.of(points + far)

  spacing = 1 + Sim.below(100)
  for center in points.first_items(10) + far {
    point = any_point_at_the_edge([center.x, center.y, center.z], spacing)
    expect_found_plainly(tree, points + far, point, spacing)
  }
}

test "points can be at the ends of the range, or each twice as far out as the last" {
  (low, high) = (point_at([-decimal.limit; 3]), point_at([decimal.limit; 3]))
  points = [low] + List.filled_by(180, n => {
    var at = [0; 3]
    at[n % 3] = 1 << (n / 3)
    point_at(at)
  })

  (point, spacing) = (each(low, high, point_at([0; 3])), each(1, 2, decimal.limit))
  expect_found_plainly(BoxTree.of(points), points, point, spacing)
}

test "a tree that's large enough to share among the cores has every point" {
  points = List.filled_by(least_shared, n => point_at([n, n * 37 % 101, 0]))
  var listed = List<Point>()
  BoxTree.of(points).add_to(edit listed)
  expect listed.sorted_by(point => point.x) == points
}
