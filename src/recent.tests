import sim
import ./geometry { Point }
import ./lattice { per_axis }
import ./sites { any_points, plainly_accepted, point_at, site_up_to }

fn expect_plain_answers(batches: [List<Point>], spacing: Int, last: [Int; 3]) {
  site = site_up_to(last)
  var recent = Recent.new(site.lattice, site.lattice.reach(spacing))
  for points in batches {
    expect recent.thin(site.places(points)) == plainly_accepted([], points, spacing)
  }
}

test "each batch is thinned as a plain list thins it" (_seed: u64) {
  spacing = sim.one_of([1, 2, 3, 100, 5000])
  last = per_axis([8, 8, 40], most => 1 + Sim.below(sim.one_of([2, most]) * spacing))
  expect_plain_answers(
    [any_points(Sim.below(70), last), any_points(Sim.below(40), last)],
    spacing,
    last,
  )
}

test "a pole has more places than a row holds" {
  pole = List.filled_by(60, n => point_at([50, 50, n * 10]))
  expect_plain_answers([pole + pole.reversed()], 10, [100, 100, 600])
}

test "the ends of the widest lattice" {
  last = [(1 << 30) - 1, (1 << 30) - 1, 15]
  corners = [point_at([0; 3]), point_at(last), point_at([last[0], 0, 0])]
  spacing = each(1, 1 << 30, 1_518_500_248, 1_518_500_249, 4_000_000_000_000_000_000)
  expect_plain_answers([corners[..1].repeat(window) + corners], spacing, last)
}
