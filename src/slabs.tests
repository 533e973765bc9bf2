import system { FakeDisk }

with Fs, Disk, FileInfo, FileControl = FakeDisk.new()

const offset_bits = 20

type Small = Int where 1 <= it <= 5

// There are few of these, so that many entries tie. Some differ only in a high digit, or a low one.
table Rank | value: u64 {
  lowest   | 0
  low      | 1
  middle   | 2048
  near     | 2049
  high     | 5_000_000
  highest  | (1 << 43) - 1
}

// An entry's place is its number in the scan, and its offset is 300 times that.
fn expect_stable_sort(ranks_of_runs: [List<u64>], sample: [u64], shelves: Size, sizes: Sizes) {
  (unsorted, sorted) = (Spool.new(".", shelves), Spool.new(".", shelves))
  split = Split.guess(sample.map(rank => rank << offset_bits), offset_bits, sizes)
  var all = List<(u64, Place)>()
  runs = ranks_of_runs.map(ranks => {
    var entries = Entries {}
    for rank in ranks {
      entries.places.push(u64(all.size))
      entries.tags.push(rank << offset_bits | u64(300 * all.size))
      all.push((rank, u64(all.size)))
    }

    Run.store(entries, split, unsorted, List.filled_by(shelves, shelf => shelf))
  })

  expected = all.sorted().map(entry => entry.1)
  var places = List<Place>(), offsets = List<u64>()
  for chunk in sort(runs, split, unsorted, sorted, sizes) {
    places.append(sorted.read(chunk.places).load_le64s(place => place))
    positions = List.filled_by(chunk.places.size / place_bytes, at => u16(at))
    offsets.append(chunk.offsets_at(positions, sorted))
  }

  expect places == expected and offsets == expected.map(place => 300 * place)
}

test "entries come out as a stable sort leaves them, whatever the sample and the sizes" (
  ranks_of_runs: List<List<Rank>>,
  sample: List<Rank>,
  given: [Small; 4],
) {
  expect_stable_sort(
    ranks_of_runs.map(ranks => ranks.map(rank => rank.value)),
    sample.map(rank => rank.value),
    given[0],
    Sizes { slab_bits: given[1], sorted_size: given[2] * given[2], chunk_size: given[3] },
  )
}

test "entries of any ranks come out as a stable sort leaves them" (
  ranks_of_runs: List<List<u32>>,
  shelves: Small,
) {
  runs = ranks_of_runs.map(ranks => ranks.map(rank => u64(rank)))
  expect_stable_sort(runs, runs.first() else [], shelves, Sizes { slab_bits: 3 })
}

test "each bit of a rank counts, in a slab that's sorted whole" {
  ranks = List.filled_by(43, bit => u64(1) << bit)
  expect_stable_sort([ranks.reversed(), ranks], [], 1, Sizes {})
}

test "a stray rank in the sample doesn't widen the slabs" {
  ranks = List.filled_by(100, n => u64(1000 + n)) + [0, 1 << 40]
  split = Split.guess(ranks.map(rank => rank << offset_bits), offset_bits, Sizes { slab_bits: 6 })
  expect split == Split { offset_bits, low: 1000, shift: 1, count: 50 }
}
