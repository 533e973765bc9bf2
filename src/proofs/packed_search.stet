// Why the searches that advance together find a place just when one in the hash crowds it.
part of packed_hash

// Nothing is promised if a place is out of bounds.
spec fn PackedHash.can_search(self, places: [Place], at: Int) -> Bool {
  0 <= at < places.size and @is_within_bounds() and @grid.has(places[at])
}

spec fn PackedHash.must_find(self, places: [Place], at: Int) -> Bool {
  @can_search(places, at) and @crowds(places[at])
}

spec fn PackedHash.may_find(self, places: [Place], at: Int) -> Bool {
  not @can_search(places, at) or @crowds(places[at])
}

spec fn PackedHash.are_right(self, places: [Place], is_crowded: [Bool; max_places]) -> Bool {
  places.size <= max_places and every at in 0..places.size {
    if is_crowded[at] { @may_find(places, at) }
  }
}

// A search is of a bucket that's there, for a cell that's within its place's reach.
spec fn PackedHash.is_valid(self, places: [Place], search: Search) -> Bool {
  search.at < places.size
    and 0 < search.link < @buckets.size
    and @grid.located(places[search.at]).visits(search.key)
}

spec fn PackedHash.are_valid(self, places: [Place], searches: Searches, count: Int) -> Bool {
  0 <= count <= max_searches and every n in 0..count { @is_valid(places, searches[n]) }
}

// The rest of this search's chain has a place that crowds its own.
spec fn PackedHash.will_find(self, places: [Place], search: Search) -> Bool {
  opaque

  claim if result { search.link != no_bucket }

  @can_search(places, search.at) and any link in 1..@owners.size {
    @chains().leads(search.link, link)
      and @chains().key(link) == search.key
      and @grid.any_crowds(@owners[link], places[search.at])
  }
}

spec fn PackedHash.is_pending(
  self,
  places: [Place],
  at: Int,
  searches: Searches,
  count: Int,
) -> Bool {
  any n in 0..min(count, max_searches) { searches[n].at == at and @will_find(places, searches[n]) }
}

spec fn PackedHash.adds_to(
  self,
  places: [Place],
  was: Searches,
  listed: Int,
  searches: Searches,
  count: Int,
) -> Bool {
  @are_valid(places, searches, count) and every at in 0..places.size {
    if @is_pending(places, at, was, listed) { @is_pending(places, at, searches, count) }
  }
}

// Measuring a bucket.

spec fn Grid.has_word_within(self, bucket: Bucket, place: Place, limit: i32) -> Bool {
  any lane in 0..bucket_capacity { @distance(bucket[lane], place) < limit }
}

proof fn lanes_are_measured(
  grid: Grid,
  bucket: Bucket,
  place: Place,
  squares: [i32; 16],
  limit: i32,
) {
  require every k in 0..16 { squares[k] == grid.distance(bucket[k], place) }

  spec lanes = lanes_below(squares, limit) & word_lanes
  claim (lanes != 0) == grid.has_word_within(bucket, place, limit)
  claim every k in 0..bucket_capacity {
    has_bit(lanes, k) == (grid.distance(bucket[k], place) < limit)
  }
}

proof fn sure_bucket_is_right(hash: PackedHash, places: [Place], at: Int, link: Link) {
  require hash.is_sound(), hash.can_search(places, at), 0 < link < hash.buckets.size
  require hash.grid.located(places[at]).visits(hash.buckets[link][key_lane])
  require hash.grid.has_word_within(hash.buckets[link], places[at], hash.grid.surely)

  claim hash.crowds(places[at])

  prove hash.grid.fills(hash.buckets[link], hash.counts[link], hash.owners[link])
  prove every lane in 0..bucket_capacity {
    if hash.grid.distance(hash.buckets[link][lane], places[at]) < hash.grid.surely {
      hash.grid.lattice.crowds(hash.owners[link][lane], places[at], hash.grid.reach)
    }
  } by {
    no_crowding_is_imagined(hash.grid, hash.owners[link][lane], places[at])
  }
}

proof fn crowding_bucket_is_possible(hash: PackedHash, places: [Place], at: Int, link: Link) {
  require hash.is_sound(), hash.can_search(places, at), 0 < link < hash.buckets.size
  require hash.grid.any_crowds(hash.owners[link], places[at])

  claim hash.grid.located(places[at]).visits(hash.buckets[link][key_lane])
  claim any lane in 0..bucket_capacity {
    lane < hash.counts[link]
      and hash.grid.distance(hash.buckets[link][lane], places[at]) < hash.grid.possibly
      and hash.grid.lattice.crowds(hash.owners[link][lane], places[at], hash.grid.reach)
  }

  prove hash.grid.fills(hash.buckets[link], hash.counts[link], hash.owners[link])
  prove every lane in 0..bucket_capacity {
    if hash.grid.lattice.crowds(hash.owners[link][lane], places[at], hash.grid.reach) {
      hash.grid.distance(hash.buckets[link][lane], places[at]) < hash.grid.possibly
        and hash.grid.located(places[at]).visits(hash.buckets[link][key_lane])
    }
  } by {
    no_crowding_is_missed(hash.grid, hash.owners[link][lane], places[at])
  }
}

// A search that will find something does so in this bucket, or else goes on.
proof fn search_goes_on(hash: PackedHash, places: [Place], search: Search) {
  require hash.is_sound(), hash.will_find(places, search)

  spec next = Search { ..search, link: hash.chains().next(search.link) }
  claim hash.can_search(places, search.at) and 0 < search.link < hash.buckets.size
  claim hash.will_find(places, next)
    or hash.buckets[search.link][key_lane] == search.key
      and hash.grid.any_crowds(hash.owners[search.link], places[search.at])
}

// Listing the searches.

spec fn PackedHash.first_surely_crowds(self, place: Place) -> Bool {
  key = @grid.located(place).key
  link = first_link(@slots, key)
  0 < link < @buckets.size
    and @buckets[link][key_lane] == key
    and @grid.has_word_within(@buckets[link], place, @grid.surely)
}

proof fn moves_are_visits(located: Located, x: Bool, y: Bool, z: Bool) {
  require located.can_move(x, y, z)

  claim located.visits(located.moved(x, y, z))
}

proof fn first_bucket_is_right(hash: PackedHash, places: [Place], at: Int) {
  require hash.is_sound(), 0 <= at < places.size, hash.first_surely_crowds(places[at])

  claim hash.may_find(places, at)

  located = hash.grid.located(places[at])
  if hash.can_search(places, at) {
    sure_bucket_is_right(hash, places, at, first_link(hash.slots, located.key))
  }
}

// The cell that's a step along each of `axes` from a place has one that crowds it.
spec fn PackedHash.cell_crowds(self, places: [Place], at: Int, axes: [Bool; 3]) -> Bool {
  opaque
  if not (0 <= at < min(places.size, max_places)) { return false }
  located = @grid.located(places[at])
  key = located.moved(axes[0], axes[1], axes[2])
  @will_find(places, Search { at: Index(at), key, link: first_link(@slots, key) })
}

spec fn PackedHash.moves_to_crowding(
  self,
  places: [Place],
  at: Int,
  x: Bool,
  y: Bool,
  z: Bool,
) -> Bool {
  0 <= at < places.size
    and @grid.located(places[at]).can_move(x, y, z)
    and @cell_crowds(places, at, [x, y, z])
}

spec fn PackedHash.any_cell_crowds(self, places: [Place], at: Int) -> Bool {
  @moves_to_crowding(places, at, false, false, false)
    or @moves_to_crowding(places, at, true, false, false)
    or @moves_to_crowding(places, at, false, true, false)
    or @moves_to_crowding(places, at, true, true, false)
    or @moves_to_crowding(places, at, false, false, true)
    or @moves_to_crowding(places, at, true, false, true)
    or @moves_to_crowding(places, at, false, true, true)
    or @moves_to_crowding(places, at, true, true, true)
}

proof fn some_cell_has_it(hash: PackedHash, places: [Place], at: Int) {
  require hash.is_sound(), hash.must_find(places, at), places.size <= max_places

  claim hash.any_cell_crowds(places, at)

  unfold hash.crowds(places[at])
  prove every link in 1..hash.owners.size {
    if hash.grid.any_crowds(hash.owners[link], places[at]) { hash.any_cell_crowds(places, at) }
  } by {
    key = hash.buckets[link][key_lane]
    search = Search { at: Index(at), key, link: first_link(hash.slots, key) }
    crowding_bucket_is_possible(hash, places, at, Link(link))
    prove hash.chains().reaches(link)
    prove hash.will_find(places, search) by { unfold hash.will_find(places, search) }
    unfold hash.grid.located(places[at]).visits(key)
  }
}

// Each place that's wanted, and isn't still to come, has a search if that cell would crowd it.
spec fn PackedHash.has_listed(
  self,
  places: [Place],
  first: Int,
  wanted: u64,
  to_come: u64,
  axes: [Bool; 3],
  searches: Searches,
  count: Int,
) -> Bool {
  every at in first..min(first + 64, places.size) {
    if has_bit(wanted, at - first)
        and not has_bit(to_come, at - first)
        and @cell_crowds(places, at, axes) {
      @is_pending(places, at, searches, count)
    }
  }
}

proof fn neighbor_search_is_enough(
  hash: PackedHash,
  places: [Place],
  search: Search,
  axes: [Bool; 3],
) {
  require hash.is_sound(),
    search.at < places.size,
    search.link == first_link(hash.slots, search.key)
  require hash.grid.located(places[search.at]).moves_to(search.key, axes[0], axes[1], axes[2])

  claim search.link == no_bucket or hash.is_valid(places, search)
  claim hash.cell_crowds(places, search.at, axes) == hash.will_find(places, search)

  moves_are_visits(hash.grid.located(places[search.at]), axes[0], axes[1], axes[2])
}

proof fn own_search_is_enough(hash: PackedHash, places: [Place], search: Search) {
  spec first = first_link(hash.slots, search.key)

  require hash.is_sound(),
    search.at < places.size,
    search.key == hash.grid.located(places[search.at]).key
  require not hash.first_surely_crowds(places[search.at])
  require search.link == if hash.grid.is_exact() { hash.chains().next(first) } else { first }

  claim search.link == no_bucket or hash.is_valid(places, search)
  claim if hash.cell_crowds(places, search.at, [false; 3]) { hash.will_find(places, search) }

  whole = Search { ..search, link: first }
  neighbor_search_is_enough(hash, places, whole, [false; 3])
  if hash.grid.is_exact() and hash.will_find(places, whole) {
    search_goes_on(hash, places, whole)
    if hash.grid.any_crowds(hash.owners[first], places[search.at]) {
      crowding_bucket_is_possible(hash, places, search.at, first)
    }
  }
}

// Sixty-four places from `first` on, as `list_block` takes them.
spec data Block { first: Int, left: u64, x: u64, y: u64, z: u64 }

spec fn Block.is_of(self, places: [Place], grid: Grid, is_crowded: [Bool; max_places]) -> Bool {
  0 <= @first and places.size <= max_places and every k in 0..64 {
    has_bit(@left, k) == (@first + k < places.size and not is_crowded[@first + k])
      and has_bit(@x, k) == (has_bit(@left, k) and grid.located(places[@first + k]).sides & 1 != 0)
      and has_bit(@y, k) == (has_bit(@left, k) and grid.located(places[@first + k]).sides & 2 != 0)
      and has_bit(@z, k) == (has_bit(@left, k) and grid.located(places[@first + k]).sides & 4 != 0)
  }
}

// Advancing them.

spec fn PackedHash.lanes_crowd(self, link: Link, lanes: u32, place: Place) -> Bool {
  link < @owners.size and link < @counts.size and any lane in 0..bucket_capacity {
    lane < @counts[link]
      and has_bit(lanes, lane)
      and @grid.lattice.crowds(@owners[link][lane], place, @grid.reach)
  }
}

spec fn PackedHash.are_doubts(self, places: [Place], doubts: Searches, count: Int) -> Bool {
  0 <= count <= max_searches and every n in 0..count {
    @grid.surely != @grid.possibly
      and doubts[n].at < places.size
      and 0 < doubts[n].link < @buckets.size
  }
}

spec fn PackedHash.is_doubted(
  self,
  places: [Place],
  at: Int,
  doubts: Searches,
  count: Int,
) -> Bool {
  0 <= at < places.size and any n in 0..min(count, max_searches) {
    doubts[n].at == at and @lanes_crowd(doubts[n].link, doubts[n].key, places[at])
  }
}

spec fn PackedHash.loses_none(
  self,
  places: [Place],
  was: Scratch,
  count: Int,
  now: Scratch,
  going: Int,
  doubts: Int,
) -> Bool {
  every at in 0..min(places.size, max_places) {
    if was.is_crowded[at] or @is_pending(places, at, was.searches, count) {
      now.is_crowded[at]
        or @is_pending(places, at, now.searches, going)
        or @is_doubted(places, at, now.doubts, doubts)
    }
  }
}

proof fn bucket_is_searched(
  hash: PackedHash,
  places: [Place],
  search: Search,
  squares: [i32; 16],
  sure: u16,
  possible: u16,
) {
  require hash.is_sound(), hash.is_valid(places, search)

  spec bucket = hash.buckets[search.link]
  spec place = places[search.at]
  spec lanes = if bucket[key_lane] == search.key { word_lanes } else { 0 }
  spec next = Search { ..search, link: bucket[link_lane] }

  require every k in 0..16 { squares[k] == hash.grid.distance(bucket[k], place) }
  require sure == lanes_below(squares, hash.grid.surely) & lanes,
    possible == lanes_below(squares, hash.grid.possibly) & lanes

  claim if sure != 0 { hash.may_find(places, search.at) }
  claim if sure != possible { hash.grid.surely != hash.grid.possibly }
  claim next.link == no_bucket or hash.is_valid(places, next)
  claim if hash.will_find(places, search) {
    hash.will_find(places, next) or possible != 0 and hash.lanes_crowd(search.link, possible, place)
  }

  lanes_are_measured(hash.grid, bucket, place, squares, hash.grid.surely)
  lanes_are_measured(hash.grid, bucket, place, squares, hash.grid.possibly)
  if sure != 0 and hash.can_search(places, search.at) {
    sure_bucket_is_right(hash, places, search.at, search.link)
  }

  if hash.will_find(places, search) {
    search_goes_on(hash, places, search)
    if hash.grid.any_crowds(hash.owners[search.link], place) {
      crowding_bucket_is_possible(hash, places, search.at, search.link)
    }
  }
}
