import arrays
import sim
import ./geometry { Point }

// Returns a lattice that has every position from 0 to `last`, with a step of one billionth.
fn lattice_up_to(last: [Int; 3]) -> Lattice {
  corners = [Point { x: 1, y: 0, z: 0 }, Point { x: 0, y: 0, z: 0 }, point_at(last)]
  Lattice.around(corners) else panic("they fit a word")
}

fn point_at(at: [Int; 3]) -> Point { Point { x: at[0], y: at[1], z: at[2] } }

// Returns the positions of the `others` that aren't crowded, having checked them on a plain list.
fn uncrowded(held: [Point], others: [Point], spacing: Int, last: [Int; 3]) -> List<Int> {
  lattice = lattice_up_to(last)
  places = (held + others).filter_map(point => lattice.place_of(point))
  bounds = lattice.bounds(places + [lattice.place_of(point_at(last)) else 0])
  var hash = PackedHash.new(lattice, bounds, lattice.reach(spacing)), scratch = Scratch.new()
  hash.add_all(places[..held.size / 2], edit scratch)
  hash.add_all(places[held.size / 2..held.size], edit scratch)

  hash.find_crowded(places[held.size..], edit scratch)
  expect scratch.is_crowded[..others.size]
    == others.map(other => held.any(point => geometry.crowds(point, other, spacing)))
  List.filled_by(others.size, at => at).filter(at => not scratch.is_crowded[at])
}

// These are on both sides of the spacings that Words hold exactly.
const spacings: List<Int> = [1, 2, 5, 100, 201, 202, 203, 250, 404, 405, 2000, 40_000]

// In the larger site, a fine spacing has more cells than keys.
const sites: List<[Int; 3]> = [[400_000, 400_000, 800_000], [4_000_000, 2_000_000, 2_000_000]]

test "close places are found as a plain list finds them" (_seed: u64) {
  spacing = sim.one_of(spacings)
  spread = spacing * sim.one_of([1, 2, 5, 9]) + 1
  corner = Sim.below(30_000)
  points = List.filled_by(
    80,
    _ => point_at(arrays.map([1, 1, 2], tall => corner + Sim.below(spread * tall))),
  )
  held = Sim.below(60)
  _ = uncrowded(points[..held], points[held..], spacing, sim.one_of(sites))
}

test "a distance that's one step from the spacing is measured exactly" (_seed: u64) {
  spacing = sim.one_of(spacings)
  center = arrays.map([0, 1, 2], _ => 50_000 + Sim.below(200_000))
  var others = List<Point>()
  for _ in 0..20 {
    x = Sim.below(spacing + 1)
    y = Sim.below((spacing * spacing - x * x).isqrt() + 1)
    z = (spacing * spacing - x * x - y * y).isqrt() + Sim.below(2)
    turn = Sim.below(3)
    others.push(
      point_at(
        arrays.map(
          [0, 1, 2],
          axis => center[axis] + sim.one_of([-1, 1]) * [x, y, z][(axis + turn) % 3],
        )
      )
    )
  }

  _ = uncrowded([point_at(center)], others, spacing, sim.one_of(sites))
}

test "places that have the same Word aren't taken for each other" {
  spacing = each(1, 100, 202)
  apart = each([1024, 0, 0], [0, 1024, 0], [0, 0, 4096], [1024, 0, -1])
  for near in 1..2500 by 97 {
    far = arrays.map(apart, length => near + length)
    closer = arrays.map(apart, length => near + max(length - spacing + 1, 0))
    others = [point_at(far), point_at(closer)]
    expect uncrowded([point_at([near; 3])], others, spacing, sites[0]) == [0, 1]
  }
}

test "two cells with the same key don't mix up their places" {
  lattice = lattice_up_to(sites[1])
  corners = [point_at([0; 3]), point_at(sites[1])].filter_map(point => lattice.place_of(point))
  var hash = PackedHash.new(lattice, lattice.bounds(corners), lattice.reach(1))
  for edit division in hash.grid.divisions { division.stride = 0 }

  places = [0, 1024].filter_map(y => lattice.place_of(point_at([0, y, 0])))
  var scratch = Scratch.new()
  hash.add_all(places[..1], edit scratch)
  hash.find_crowded(places, edit scratch)
  expect scratch.is_crowded[..2] == [true, false]
}

test "no place is lost when the table grows, or when a cell gets new buckets" {
  (step, spacing) = each((1, 100), (1000, 100), (1, 2000), (20, 100))
  row = List.filled_by(250, n => point_at([n * step, 0, 0]))
  beside = List.filled_by(251, n => point_at([n * step, spacing - 1, 0]))
  expect uncrowded(row, row, spacing, sites[0]) == []
  _ = uncrowded(row, beside, spacing, sites[0])
}

test "a spacing can be wider than the lattice" {
  last = [(1 << 30) - 1, (1 << 30) - 1, 15]
  spacing = each(1 << 30, 1_518_500_248, 1_518_500_249, 1 << 31, 4_000_000_000_000_000_000)
  _ = uncrowded([point_at([0; 3])], [point_at(last), point_at([last[0], 0, 0])], spacing, last)
}
