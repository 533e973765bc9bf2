import system { FakeDisk }

with Fs, Disk, FileInfo, FileControl = FakeDisk.new()

test "places and offsets read back the same" (
  entries: List<(Place, Tag)>,
  offset_bits: OffsetBits,
) {
  spool = Spool.new(".", 1)
  (places, tags) = (entries.map(entry => entry.0), entries.map(entry => entry.1))
  chunk = store(spool, 0, places, tags, offset_bits)
  expect spool.read(chunk.places).load_le64s(place => place) == places
  expect chunk.offsets_at(List.filled_by(tags.size, at => u16(at)), spool)
    == tags.map(tag => tag % (1 << offset_bits))
}

test "offsets take only the bytes that they differ in" {
  (gap, width) = each((0, 0), (255, 1), (256, 2), (1 << 56, 8))
  spool = Spool.new(".", 1)
  chunk = store(spool, 0, [1, 2], [u64(5000 + gap), 5000], 57)
  expect chunk.width == width
  expect chunk.offsets_at([1, 0], spool) == [5000, u64(5000 + gap)]
}
