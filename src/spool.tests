import cores
import system { FakeDisk }

with Fs, Disk, FileInfo, FileControl = FakeDisk.new()

test "what cores add at the same time reads back the same" (records: List<List<u8>>) {
  (first, second) = (Spool.new(".", 2), Spool.new(".", 1))
  extents =
    cores.map(records, record => (first.add(record.size % 2, record), second.add(0, record)))
  expect extents.map(both => first.read(both.0)) == records
  expect extents.map(both => second.read(both.1)) == records
  expect io.list_names(".") == []
}

test "what cores add in any order reads back the same, unless the disk fails" {
  simulate(() => {
    read_back = {
      spool = Spool.new(".", 1)
      extents = cores.map(["one", "three", "seven"], word => spool.add(0, word))
      extents.map(extent => spool.read(extent).utf8_lossy())
    } catch io.Error(_) {
      return
    }

    expect read_back == ["one", "three", "seven"]
  })
}

test "a part can be read, until its shelf is discarded" {
  spool = Spool.new(".", 1)
  _ = spool.add(0, "abc")
  part = spool.add(0, "defg").part(1, 3)
  var buffer = copy "....".bytes
  spool.read_into(part, edit buffer)
  expect buffer.utf8() == "ef.."

  spool.discard(0)
  expect spool.read_into(part, edit buffer) fails io.Error { reason: :changed, .. }
}
