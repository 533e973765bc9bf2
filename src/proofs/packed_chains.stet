// Why the hash has each place that was added, in a bucket that its slot leads to.
part of packed_hash

type Owners = [Place; bucket_capacity]

spec fn Grid.any_crowds(self, owners: Owners, place: Place) -> Bool {
  any lane in 0..bucket_capacity { @lattice.crowds(owners[lane], place, @reach) }
}

spec fn with_owner(owners: Owners, lane: Int, place: Place) -> Owners {
  require 0 <= lane < bucket_capacity

  var changed = owners
  changed[lane] = place
  changed
}

spec fn Grid.fills(self, bucket: Bucket, count: u8, owners: Owners) -> Bool {
  1 <= count <= bucket_capacity and every lane in 0..bucket_capacity {
    bucket[lane] == @word(owners[lane])
      and bucket[key_lane] == @located(owners[lane]).key
      and (lane < count or owners[lane] == owners[0])
  }
}

spec fn PackedHash.is_filled(self) -> Bool {
  @counts.size == @buckets.size
    and @owners.size == @buckets.size
    and every link in 1..@buckets.size { @grid.fills(@buckets[link], @counts[link], @owners[link]) }
}

spec fn PackedHash.is_indexed(self) -> Bool {
  @grid.surely == @grid.possibly or every link in 1..min(@counts.size, @owners.size) {
    link < @indexes.size and every lane in 0..bucket_capacity {
      if lane < @counts[link] { @places.get(@indexes[link][lane]) == @owners[link][lane] }
    }
  }
}

// This place has a new lane, and the other lanes are as they were.
spec fn PackedHash.has_put(self, was: PackedHash, link: Int, lane: Int, place: Place) -> Bool {
  @counts.size == @owners.size
    and was.counts.size == was.owners.size
    and 0 < link < @counts.size
    and 0 <= lane < bucket_capacity
    and @owners[link][lane] == place
    and @counts.size == max(was.counts.size, link + 1)
    and link <= was.counts.size
    and every other in 1..@counts.size {
      every k in 0..bucket_capacity {
        if k < @counts[other] and (other != link or k != lane) {
          other < was.counts.size
            and k < was.counts[other]
            and @owners[other][k] == was.owners[other][k]
        }
      }
    }
}

spec fn PackedHash.has_gained(self, was: PackedHash, places: [Place], count: Int) -> Bool {
  (if was.is_within_bounds() and @grid.bounds.has_all(places, @grid.lattice) {
    @is_within_bounds()
  })
    and every other: Place {
      @crowds(other)
        == (was.crowds(other) or any at in 0..min(count, places.size) {
          @grid.lattice.crowds(places[at], other, @grid.reach)
        })
    }
}

proof fn lane_is_gained(
  grid: Grid,
  bucket: Bucket,
  count: u8,
  owners: Owners,
  place: Place,
  other: Place,
) {
  require grid.fills(bucket, count, owners), count < bucket_capacity

  spec gained = with_owner(owners, count, place)
  claim grid.any_crowds(gained, other)
    == (grid.any_crowds(owners, other) or grid.lattice.crowds(place, other, grid.reach))

  prove gained[0] == owners[0] and gained[count] == place
}

spec fn Scratch.located(self, at: Int) -> Located {
  require 0 <= at < max_places

  Located {
    plan: @plans[at],
    height: @heights[at],
    key: @keys[at],
    steps: [@steps[0][at], @steps[1][at], @steps[2][at]],
    sides: @sides[at],
  }
}

spec fn Scratch.has_located(self, places: [Place], grid: Grid, slots: [Link]) -> Bool {
  places.size <= max_places and every at in 0..places.size {
    @located(at) == grid.located(places[at]) and @links[at] == first_link(slots, @keys[at])
  }
}

// The chains.

spec data Ranks { of: List<Int> }

spec fn Ranks.at(self, link: Int) -> Int { @of.get(link) else 0 }

// Doubling the ranks leaves room between any two.
spec fn Ranks.with_one_between(self, before: Link, next: Link) -> Ranks {
  rank = if before == no_bucket { 2 * @at(next) - 1 } else { 2 * @at(before) + 1 }
  Ranks { of: @of.map(each => 2 * each) + [rank] }
}

spec data Chains { slots: List<Link>, buckets: List<Bucket>, ranks: Ranks }

spec fn PackedHash.chains(self) -> Chains {
  Chains { slots: @slots, buckets: @buckets, ranks: @ranks }
}

spec fn PackedHash.is_linked(self) -> Bool { @chains().is_linked() }

spec fn slot_among(count: Int, key: Key) -> Int {
  if 0 < count <= 1 << 56 { Int(folded(key)) & (count - 1) } else { 0 }
}

spec fn first_link(slots: [Link], key: Key) -> Link {
  slots.get(slot_among(slots.size, key)) else no_bucket
}

spec fn Chains.key(self, link: Int) -> Key {
  if 0 <= link < @buckets.size { @buckets[link][key_lane] } else { 0 }
}

spec fn Chains.next(self, link: Int) -> Link {
  if 0 <= link < @buckets.size { @buckets[link][link_lane] } else { no_bucket }
}

spec fn Chains.slot(self, link: Int) -> Int { slot_among(@slots.size, @key(link)) }

// `to` is `from`, or is further along its chain.
spec fn Chains.leads(self, from: Int, to: Int) -> Bool {
  0 < from < @buckets.size
    and 0 < to < @buckets.size
    and @slot(from) == @slot(to)
    and @ranks.at(from) <= @ranks.at(to)
}

spec fn is_slot_count(count: Int) -> Bool { 0 < count <= 1 << 56 and count & (count - 1) == 0 }

spec fn Chains.is_shaped(self) -> Bool {
  is_slot_count(@slots.size)
    and 0 < @buckets.size <= 1 << 32
    and @ranks.of.size == @buckets.size
    and @next(0) == no_bucket
}

// Every link goes forward in its own chain.
spec fn Chains.goes_forward(self) -> Bool {
  (every slot in 0..@slots.size {
    @slots[slot] == no_bucket or @slots[slot] < @buckets.size and @slot(@slots[slot]) == slot
  })
    and every link in 1..@buckets.size {
      @next(link) == no_bucket
        or @leads(link, @next(link)) and @ranks.at(link) < @ranks.at(@next(link))
    }
}

// No link jumps over this bucket.
spec fn Chains.reaches(self, to: Int) -> Bool {
  @leads(first_link(@slots, @key(to)), to) and every from in 1..@buckets.size {
    if from != to and @leads(from, to) { @leads(@next(from), to) }
  }
}

spec fn Chains.is_linked(self) -> Bool {
  @is_shaped() and @goes_forward() and every link in 1..@buckets.size { @reaches(link) }
}

// `next` follows `before` in this key's chain, or else is its first bucket.
spec fn Chains.is_gap(self, before: Link, next: Link, key: Key) -> Bool {
  if before == no_bucket {
    next == first_link(@slots, key)
  } else {
    before < @buckets.size
      and @slot(before) == slot_among(@slots.size, key)
      and next == @next(before)
  }
}

proof fn only_links_matter(was: Chains, now: Chains) {
  require was.is_linked(),
    now.slots == was.slots,
    now.ranks == was.ranks,
    now.buckets.size == was.buckets.size
  require every link in 0..was.buckets.size {
    now.key(link) == was.key(link) and now.next(link) == was.next(link)
  }

  claim now.is_linked()
}

proof fn insertion_keeps_links(was: Chains, now: Chains, before: Link, next: Link, key: Key) {
  spec added = was.buckets.size

  require was.is_linked(), was.is_gap(before, next, key), added < 1 << 32
  require now.buckets.size == added + 1, now.key(added) == key, now.next(added) == next
  require now.ranks == was.ranks.with_one_between(before, next), now.slots.size == was.slots.size
  require every link in 0..added {
    now.key(link) == was.key(link)
      and now.next(link) == if 0 < link == before { added } else { was.next(link) }
  }

  require every slot in 0..was.slots.size {
    now.slots[slot]
      == if before == no_bucket and slot == slot_among(was.slots.size, key) {
        added
      } else {
        was.slots[slot]
      }
  }

  claim now.is_linked()

  prove every link in 0..added {
    now.ranks.at(link) == 2 * was.ranks.at(link) and now.slot(link) == was.slot(link)
  }

  prove now.is_shaped()
  prove now.goes_forward()
  prove every link in 1..added { now.reaches(link) } by { prove was.reaches(link) }
}

// Splitting the chains. `was` has them as they were, and `link` is the next bucket to move.

spec fn Chains.is_moved(self, bucket: Int, slot: Int, link: Link) -> Bool {
  0 < bucket < @buckets.size
    and (@slot(bucket) < slot or @slot(bucket) == slot and not @leads(link, bucket))
}

spec fn Chains.is_double_of(self, was: Chains) -> Bool {
  was.is_linked()
    and @is_shaped()
    and @slots.size == 2 * was.slots.size
    and @buckets.size == was.buckets.size
    and @ranks == was.ranks
    and every link in 0..@buckets.size { @key(link) == was.key(link) }
}

spec fn Chains.has_moved(self, was: Chains, slot: Int, link: Link) -> Bool {
  (every at in 0..@slots.size {
    if slot < at < was.slots.size {
      @slots[at] == was.slots[at]
    } else {
      @slots[at] == no_bucket or was.is_moved(@slots[at], slot, link) and @slot(@slots[at]) == at
    }
  })
    and (every from in 1..@buckets.size {
      if was.is_moved(from, slot, link) {
        @next(from) == no_bucket
          or was.is_moved(@next(from), slot, link)
            and @leads(from, @next(from))
            and @ranks.at(from) < @ranks.at(@next(from))
      } else {
        @next(from) == was.next(from)
      }
    })
    and every to in 1..@buckets.size {
      if was.is_moved(to, slot, link) { @reaches(to) }
    }
}

spec fn Chains.is_split_up_to(self, was: Chains, slot: Int) -> Bool {
  @is_double_of(was) and @has_moved(was, slot - 1, no_bucket)
}

// `last` is the last bucket that has been moved to the chain at `at`.
spec fn Chains.ends_with(self, was: Chains, slot: Int, link: Link, at: Int, last: Link) -> Bool {
  if last == no_bucket {
    @slots.get(at) == no_bucket
  } else {
    was.is_moved(last, slot, link) and @slot(last) == at and @next(last) == no_bucket
  }
}

spec fn Chains.is_splitting(self, was: Chains, slot: Int, link: Link, lasts: [Link; 2]) -> Bool {
  @is_double_of(was)
    and 0 <= slot < was.slots.size
    and @has_moved(was, slot, link)
    and (link == no_bucket or link < @buckets.size and was.slot(link) == slot)
    and @ends_with(was, slot, link, slot, lasts[0])
    and @ends_with(was, slot, link, slot + was.slots.size, lasts[1])
}

proof fn key_picks_half(count: Int, key: Key) {
  require is_slot_count(count), count <= 1 << 55

  claim slot_among(2 * count, key)
    == slot_among(count, key) + if Int(folded(key)) & count != 0 { count } else { 0 } by bits
  claim 0 <= slot_among(count, key) < count
}

proof fn slots_are_halved(was: Chains, now: Chains) {
  require now.is_double_of(was)

  claim every link in 0..was.buckets.size {
    0 <= was.slot(link) < was.slots.size
      and (now.slot(link) == was.slot(link) or now.slot(link) == was.slot(link) + was.slots.size)
  } by {
    key_picks_half(was.slots.size, was.key(link))
  }
}

proof fn start_chain(was: Chains, before: Chains, now: Chains, slot: Int) {
  require 0 <= slot < was.slots.size, before.is_split_up_to(was, slot)
  require now.buckets == before.buckets,
    now.ranks == before.ranks,
    now.slots == before.slots.with_item_at(slot, no_bucket)

  claim now.is_splitting(was, slot, before.slots[slot], [no_bucket; 2])

  slots_are_halved(was, before)
  prove every bucket in 1..was.buckets.size {
    was.is_moved(bucket, slot, before.slots[slot]) == was.is_moved(bucket, slot - 1, no_bucket)
  }

  prove every to in 1..was.buckets.size {
    if was.is_moved(to, slot - 1, no_bucket) { now.reaches(to) }
  } by {
    prove before.reaches(to)
  }
}

proof fn move_bucket(
  was: Chains,
  before: Chains,
  now: Chains,
  slot: Int,
  link: Link,
  half: Int,
  lasts: [Link; 2],
  new_lasts: [Link; 2],
) {
  spec home = slot + half * was.slots.size

  require link != no_bucket, before.is_splitting(was, slot, link, lasts)
  require half == if Int(folded(before.key(link))) & was.slots.size != 0 { 1 } else { 0 }
  require new_lasts[half] == link, new_lasts[1 - half] == lasts[1 - half]
  require now.ranks == before.ranks,
    now.buckets.size == before.buckets.size,
    now.slots.size == before.slots.size
  require every at in 0..now.slots.size {
    now.slots[at] == if at == home and lasts[half] == no_bucket { link } else { before.slots[at] }
  }

  require every other in 0..now.buckets.size {
    now.key(other) == before.key(other)
      and now.next(other)
        == if other == link {
          no_bucket
        } else if 0 < other == lasts[half] {
          link
        } else {
          before.next(other)
        }
  }

  claim now.is_splitting(was, slot, before.next(link), new_lasts)

  next = before.next(link)
  slots_are_halved(was, before)
  key_picks_half(was.slots.size, was.key(link))
  prove before.slot(link) == home and next == was.next(link)
  prove every other in 0..now.buckets.size { now.slot(other) == before.slot(other) }
  prove every bucket in 1..was.buckets.size {
    was.is_moved(bucket, slot, next) == (was.is_moved(bucket, slot, link) or bucket == link)
  }

  prove every bucket in 1..was.buckets.size {
    if was.is_moved(bucket, slot, link) and before.slot(bucket) == home {
      before.leads(bucket, lasts[half]) and was.ranks.at(bucket) < was.ranks.at(link)
    }
  }

  prove now.is_double_of(was)
  prove now.reaches(link)
  prove every to in 1..was.buckets.size {
    if was.is_moved(to, slot, link) { now.reaches(to) }
  } by {
    prove before.reaches(to)
  }

  prove now.has_moved(was, slot, next)
}

proof fn finish_splitting(was: Chains, now: Chains) {
  require now.is_split_up_to(was, was.slots.size)
    or was.buckets.size == 1 and now.is_split_up_to(was, 0)

  claim now.is_linked()
}
