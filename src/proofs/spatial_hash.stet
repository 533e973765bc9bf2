// Why the hash finds a point just when it has one that's too close.
part of spatial_hash

// The table of slots.

spec fn is_slot_count(count: Int) -> Bool { 0 < count <= 1 << 56 and count & (count - 1) == 0 }

spec fn used_count(slots: [Slot]) -> Int { slots.count(slot => slot.newest != no_bucket) }

spec fn Slot.is_taken_by_other(self, tag: CellTag) -> Bool { @newest != no_bucket and @tag != tag }

spec fn home_among(count: Int, tag: CellTag) -> Int {
  opaque

  claim result == 0 or 0 <= result < count
  claim if 0 < count <= 1 << 56 { result == Int(tag) & (count - 1) }

  if 0 < count <= 1 << 56 { Int(tag) & (count - 1) } else { 0 }
}

// A search for this tag gets as far as `end`.
spec fn is_clear_path(slots: [Slot], tag: CellTag, end: Int) -> Bool {
  home = home_among(slots.size, tag)
  every at in 0..slots.size {
    if home <= at < end or end < home <= at or at < end < home { slots[at].is_taken_by_other(tag) }
  }
}

spec fn is_slot_for(slots: [Slot], tag: CellTag, at: Int) -> Bool {
  0 <= at < slots.size and is_clear_path(slots, tag, at) and not slots[at].is_taken_by_other(tag)
}

spec fn is_probed(slots: [Slot]) -> Bool {
  is_slot_count(slots.size) and every at in 0..slots.size {
    slots[at].newest == no_bucket or is_clear_path(slots, slots[at].tag, at)
  }
}

spec fn newest_of(slots: [Slot], tag: CellTag) -> Link {
  opaque

  claim if result == no_bucket {
    every slot in slots { slot.newest == no_bucket or slot.tag != tag }
  } else {
    slots.has(Slot { tag, newest: result })
  }

  last = slots.last() else return no_bucket
  if last.newest != no_bucket and last.tag == tag {
    last.newest
  } else {
    newest_of(slots[..slots.size - 1], tag)
  }
}

proof fn slot_is_set(slots: [Slot], at: Int, slot: Slot) {
  require is_probed(slots), is_slot_for(slots, slot.tag, at), slot.newest != no_bucket

  spec changed = slots.with_item_at(at, slot)
  claim is_probed(changed)
    and used_count(changed) == used_count(slots) + Int(slots[at].newest == no_bucket)
  claim every tag: CellTag {
    newest_of(changed, tag) == if tag == slot.tag { slot.newest } else { newest_of(slots, tag) }
  }

  prove every other in 0..slots.size {
    if changed[other].newest != no_bucket {
      newest_of(changed, changed[other].tag) == changed[other].newest
    }
  }
}

proof fn tag_is_new(slots: [Slot], at: Int) {
  require is_probed(slots), 0 <= at < slots.size

  spec slot = slots[at]
  claim slot.newest == no_bucket or newest_of(slots[..at], slot.tag) == no_bucket
  claim every tag: CellTag {
    newest_of(slots[..at + 1], tag)
      == if slot.newest != no_bucket and slot.tag == tag {
        slot.newest
      } else {
        newest_of(slots[..at], tag)
      }
  }
}

// The buckets.

spec fn points_in(buckets: [Bucket]) -> [Point] {
  buckets.flat_map(bucket => bucket.points[..bucket.count])
}

spec fn tag_at(grid: Grid, point: Point) -> CellTag {
  opaque
  tag_of(grid.cell_of(point))
}

spec fn Bucket.tag(self, grid: Grid) -> CellTag { tag_at(grid, @points[0]) }

spec fn Bucket.is_filled(self, grid: Grid) -> Bool {
  every place in 0..bucket_capacity {
    tag_at(grid, @points[place]) == @tag(grid) and (place < @count or @points[place] == @points[0])
  }
}

// `link` leads to the latest of the first `count` buckets that has this tag.
spec fn is_latest(grid: Grid, buckets: [Bucket], count: Int, tag: CellTag, link: Link) -> Bool {
  link <= count <= buckets.size
    and (link == no_bucket or buckets[link - 1].tag(grid) == tag)
    and every at in Int(link)..count { buckets[at].tag(grid) != tag }
}

spec fn are_chained(grid: Grid, slots: [Slot], buckets: [Bucket]) -> Bool {
  (every tag: CellTag {
    is_latest(grid, buckets, buckets.size, tag, newest_of(slots, tag))
  })
    and every at in 0..buckets.size {
      buckets[at].is_filled(grid)
        and is_latest(grid, buckets, at, buckets[at].tag(grid), buckets[at].older)
    }
}

proof fn bucket_grows(
  grid: Grid,
  slots: [Slot],
  was: [Bucket],
  now: [Bucket],
  link: Link,
  point: Point,
) {
  require are_chained(grid, slots, was),
    link == newest_of(slots, tag_at(grid, point)),
    0 < link <= was.size,
    now.size == was.size

  spec before = was[link - 1]
  spec after = now[link - 1]

  require now == was.with_item_at(link - 1, after),
    after.count == before.count + 1,
    after.older == before.older
  require every place in 0..bucket_capacity {
    after.points[place] == if place == before.count { point } else { before.points[place] }
  }

  claim are_chained(grid, slots, now) and is_permutation(points_in(now), points_in(was) + [point])

  prove after.points[0] == before.points[0]
    and before.is_filled(grid)
    and before.tag(grid) == tag_at(grid, point)
  prove every at in 0..was.size {
    now[at].tag(grid) == was[at].tag(grid) and now[at].older == was[at].older
  }

  prove after.points[..after.count] == before.points[..before.count] + [point]
  points_around(was, link - 1)
  points_around(now, link - 1)
  prove now[..link - 1] == was[..link - 1] and now[link..] == was[link..]
}

proof fn points_around(buckets: [Bucket], at: Int) {
  require 0 <= at < buckets.size

  claim points_in(buckets)
    == points_in(buckets[..at])
      + buckets[at].points[..buckets[at].count]
      + points_in(buckets[at + 1..])
}

proof fn bucket_is_added(
  grid: Grid,
  slots: [Slot],
  new_slots: [Slot],
  was: [Bucket],
  now: [Bucket],
  point: Point,
) {
  spec own = tag_at(grid, point)

  require are_chained(grid, slots, was)
  require now
    == was + [Bucket { points: [point; bucket_capacity], count: 1, older: newest_of(slots, own) }]
  require every tag: CellTag {
    newest_of(new_slots, tag) == if tag == own { now.size } else { Int(newest_of(slots, tag)) }
  }

  claim are_chained(grid, new_slots, now) and points_in(now) == points_in(was) + [point]
}

// Searching.

spec fn Bucket.crowds(self, point: Point, spacing: Spacing) -> Bool {
  any place in 0..bucket_capacity { is_close(@points[place], point, spacing) }
}

// This bucket, or an older one of its cell, has a point that's too close.
spec fn SpatialHash.chain_crowds(self, link: Link, point: Point) -> Bool {
  opaque

  claim if result { link != no_bucket }

  0 < link <= @buckets.size and any at in 0..Int(link) {
    @buckets[at].tag(@grid) == @buckets[link - 1].tag(@grid)
      and @buckets[at].crowds(point, @grid.spacing)
  }
}

spec fn SpatialHash.cell_crowds(self, tag: CellTag, point: Point) -> Bool {
  @chain_crowds(newest_of(@slots, tag), point)
}

proof fn chain_goes_on(hash: SpatialHash, link: Link, point: Point) {
  require 0 < link <= hash.buckets.size

  spec bucket = hash.buckets[link - 1]
  claim bucket.older < link
    and every place in 0..bucket_capacity { hash.points().has(bucket.points[place]) }
  claim if hash.chain_crowds(link, point) {
    bucket.crowds(point, hash.grid.spacing) or hash.chain_crowds(bucket.older, point)
  }

  points_around(hash.buckets, link - 1)
}

proof fn some_bucket_has_it(buckets: [Bucket], point: Point) {
  require points_in(buckets).has(point)

  claim any at in 0..buckets.size {
    any place in 0..bucket_capacity { buckets[at].points[place] == point }
  }
}

proof fn near_cells_have_all(hash: SpatialHash, point: Point) {
  claim every held in hash.points() {
    if is_close(held, point, hash.grid.spacing) {
      hash.grid.cells_near(point).has(hash.grid.cell_of(held))
        and hash.cell_crowds(tag_of(hash.grid.cell_of(held)), point)
    }
  } by {
    geometry.nearby_cells_are_enough(hash.grid, point, held)
    some_bucket_has_it(hash.buckets, held)
    unfold tag_at(hash.grid, held)
  }
}

spec fn Walk.has(self, cell: Cell) -> Bool {
  @cells.has(cell)
    and (cell.z > @at.z
      or cell.z == @at.z and (cell.y > @at.y or cell.y == @at.y and cell.x >= @at.x))
}

spec fn SpatialHash.any_visit_finds(self, visits: [Visit], at: Int, point: Point) -> Bool {
  any visit in visits { visit.point == at and @cell_crowds(visit.tag, point) }
}

spec fn SpatialHash.are_right(self, points: [Point], crowded: [Bool]) -> Bool {
  crowded.size == points.size and every at in 0..points.size {
    if crowded[at] { any_is_close(@points(), points[at], @grid.spacing) }
  }
}

spec fn SpatialHash.are_valid(self, points: [Point], searches: [Search], count: Int) -> Bool {
  0 <= count <= searches.size and every n in 0..count {
    searches[n].point < points.size and 0 < searches[n].link <= @buckets.size
  }
}

spec fn SpatialHash.is_pending(
  self,
  points: [Point],
  at: Int,
  searches: [Search],
  count: Int,
) -> Bool {
  0 <= at < points.size and any n in 0..min(count, searches.size) {
    searches[n].point == at and @chain_crowds(searches[n].link, points[at])
  }
}

proof fn search_is_listed(
  hash: SpatialHash,
  points: [Point],
  was: [Search],
  now: [Search],
  count: Int,
  is_kept: Bool,
) {
  require 0 <= count < was.size, now.size == was.size, every n in 0..count { now[n] == was[n] }
  require now[count].point < points.size

  claim every at in 0..points.size {
    if hash.is_pending(points, at, was, count)
        or is_kept and now[count].point == at and hash.chain_crowds(now[count].link, points[at]) {
      hash.is_pending(points, at, now, count + Int(is_kept))
    }
  }
}
