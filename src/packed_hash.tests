import sim
import ./geometry { Point }
import ./sites { any_point_at_the_edge, point_at, site_up_to }

// Returns the positions of the `others` that aren't crowded, having checked them on a plain list.
fn uncrowded(held: [Point], others: [Point], spacing: Int, last: [Int; 3]) -> List<Int> {
  site = site_up_to(last)
  var hash = PackedHash.new(site.lattice, site.bounds, site.lattice.reach(spacing))
  var scratch = Scratch.new()
  hash.add_all(site.places(held[..held.size / 8]), edit scratch)
  hash.add_all(site.places(held[held.size / 8..]), edit scratch)
  hash.find_crowded(site.places(others), edit scratch)
  expect scratch.is_crowded[..others.size]
    == others.map(other => held.any(point => geometry.crowds(point, other, spacing)))
  List.filled_by(others.size, at => at).filter(at => not scratch.is_crowded[at])
}

// These are on both sides of the spacings that Words hold exactly.
const spacings: List<Int> = [1, 2, 5, 100, 183, 184, 185, 250, 368, 369, 2000, 40_000]

// In the larger site, a fine spacing has more cells than keys.
const extents: List<[Int; 3]> = [[400_000, 400_000, 800_000], [4_000_000, 2_000_000, 2_000_000]]

test "close places are found as a plain list finds them" (_seed: u64) {
  spacing = sim.one_of(spacings)
  spread = spacing * sim.one_of([1, 2, 5, 9]) + 1
  corner = Sim.below(30_000)
  points = List.filled_by(
    80,
    _ => point_at(per_axis([1, 1, 2], tall => corner + Sim.below(spread * tall))),
  )
  held = Sim.below(60)
  _ = uncrowded(points[..held], points[held..], spacing, sim.one_of(extents))
}

test "a distance that's one step from the spacing is measured exactly" (_seed: u64) {
  spacing = sim.one_of(spacings)
  center = per_axis([0, 1, 2], _ => 50_000 + Sim.below(200_000))
  others = List.filled_by(20, _ => any_point_at_the_edge(center, spacing))
  _ = uncrowded([point_at(center)], others, spacing, sim.one_of(extents))
}

test "places that have the same Word aren't taken for each other" {
  spacing = each(1, 100, 184)
  apart = each([1024, 0, 0], [0, 1024, 0], [0, 0, 4096], [1024, 0, -1])
  for near in 1..2500 by 97 {
    far = per_axis(apart, length => near + length)
    closer = per_axis(apart, length => near + max(length - spacing + 1, 0))
    others = [point_at(far), point_at(closer)]
    expect uncrowded([point_at([near; 3])], others, spacing, extents[0]) == [0, 1]
  }
}

test "two cells with the same key don't mix up their places" {
  site = site_up_to(extents[1])
  var hash = PackedHash.new(site.lattice, site.bounds, site.lattice.reach(1))
  for edit division in hash.grid.divisions { division.stride = 0 }

  places = site.places([point_at([0; 3]), point_at([0, 1024, 0])])
  var scratch = Scratch.new()
  hash.add_all(places[..1], edit scratch)
  hash.find_crowded(places, edit scratch)
  expect scratch.is_crowded[..2] == [true, false]
}

test "no place is lost when the table grows, or when a cell gets new buckets" {
  (step, spacing) = each((1, 100), (1000, 100), (1, 2000), (20, 100))
  row = List.filled_by(250, n => point_at([n * step, 0, 0]))
  beside = List.filled_by(251, n => point_at([n * step, spacing - 1, 0]))
  expect uncrowded(row, row, spacing, extents[0]) == []
  _ = uncrowded(row, beside, spacing, extents[0])
}

test "a spacing can be wider than the lattice" {
  last = [(1 << 30) - 1, (1 << 30) - 1, 15]
  spacing = each(1 << 30, 1_518_500_248, 1_518_500_249, 1 << 31, 4_000_000_000_000_000_000)
  _ = uncrowded([point_at([0; 3])], [point_at(last), point_at([last[0], 0, 0])], spacing, last)
}

test "a wall's cells are spread over the slots" {
  site = site_up_to([400, 400, 2400])
  wall = List.filled_by(1000, n => [n % 25 * 14, 200, n / 25 * 60])
  turned = each(false, true)
  var hash = PackedHash.new(site.lattice, site.bounds, site.lattice.reach(4))
  var scratch = Scratch.new()
  hash.add_all(
    site.places(wall.map(([x, y, z]) => point_at(if turned { [y, x, z] } else { [x, y, z] }))),
    edit scratch,
  )
  expect hash.slots.count(link => link != no_bucket) * 2 > hash.buckets.size
}

// Fills a road that's three cells wide, and returns how long a bucket's chain is on average. For
// each cell that the road goes east, it goes `slope` north.
fn chain_length_along(cells: Size, slope: Int) -> Int {
  cell = 14
  site = site_up_to([cells * cell - 1, (cells * slope.abs() + 3) * cell, 0])
  road = List.filled_by(3 * cells, n => {
    row = if slope < 0 { (n / 3 - cells) * slope } else { n / 3 * slope }
    point_at([n / 3 * cell + 1, (row + n % 3) * cell + 1, 0])
  })

  var hash = PackedHash.new(site.lattice, site.bounds, site.lattice.reach(4))
  var scratch = Scratch.new(), lengths = Map<Int, Int>()
  hash.add_all(site.places(road), edit scratch)
  for bucket in hash.buckets[1..] { lengths.increment(slot_of(hash.slots, bucket[key_lane])) }
  lengths.values().sum(length => length * length) / road.size
}

expect chain_length_along(1021, 1) <= 4

// The number of slots is a power of two, so rows that are about as long can fall on the same ones.
test "a road's chains are short, whatever its length and bearing" {
  cells = each(256, 512, 768, 1024) + each(-7..3)
  expect chain_length_along(cells, each(-3..4)) <= 4
}
