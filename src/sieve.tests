import arrays
import sim
import ./geometry { Point }
import ./sites { any_points, bytes_of, plainly_accepted, point_at, site_up_to }

// Returns the sieve, having checked what it accepts.
fn sieved(held: [Point], points: [Point], spacing: Int, last: [Int; 3], batch_size: Size) -> Sieve {
  site = site_up_to(last)
  var sieve = Sieve.new(site.lattice, site.bounds, site.lattice.reach(spacing), site.places(held))
  var accepted = List<u32>()
  for first in 0..points.size by batch_size {
    places = site.places(points[first..].first_items(batch_size))
    picks = sieve.offer(bytes_of(places))
    expect picks.places == picks.positions.map(at => places[at])
    accepted.append(picks.positions.map(at => u32(first + at)))
  }

  expect accepted == plainly_accepted(held, points, spacing)
  sieve
}

test "a plain list accepts the same places, wherever the batches end" (_seed: u64) {
  spacing = sim.one_of([1, 3, 100, 250, 2000])
  patch = arrays.map([6, 6, 3], most => 1 + Sim.below(most * spacing))
  last = sim.one_of([patch, [2_000_000; 3]])
  _ = sieved(
    any_points(Sim.below(6), patch),
    any_points(Sim.below(90), patch),
    spacing,
    last,
    1 + Sim.below(40),
  )
}

test "a batch can have several parts" {
  points = List.filled_by(2500, n => point_at([n * 37 % 101 + n / 5, n * 91 % 211, n % 7]))
  _ = sieved([], points, 100, [700, 300, 10], each(1100, usual_batch_size))
}

test "there are no witnesses until the set is large enough for their table" {
  row = List.filled_by(100, n => point_at([n * 10, 0, 0]))
  expect sieved([], row[..5], 10, [2550, 2550, 1], 5).witnesses is none
  expect sieved([], row + row, 10, [2550, 2550, 1], 5).witnesses is not none
}
