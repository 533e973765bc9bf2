// Sorts more lines than fit in memory, by merging sorted runs of them on disk.
import file_changes
import io
import ./open_files

// A run is a series of records, which each have a key and then a line that ends with a newline.
const key_bytes = 8

// Merging takes `fan_in` buffers of `buffer_bytes`, however many runs there are.
pub data Limits { fan_in: Int = 1024, buffer_bytes: Size = 32 * 1024 }
  where fan_in >= 2, buffer_bytes > 0

// Where a run is in its file, or the part of it that's still to be read.
data FileRange { start: Size, end: Size }

// The files that it makes in `folder` have no names, so they can't be left behind.
pub type Runs { folder: Path, file: io.File, ranges: List<FileRange> = [] }

// Reads one run. `buffer[start..end]` is its current record.
type Cursor { unread: FileRange, buffer: List<u8> = [], start: Size = 0, end: Size = 0 }

// The key of a cursor's current record.
data Head { key: Int, cursor: Size }

// Adds a line, which mustn't have a newline in it, to a run that's being made in memory.
pub fn add_record(edit run: List<u8>, key: Int, line: [u8]) {
  run.put_le64(u64.wrap(key))
  run.extend(line)
  run.push('\n')
}

pub fn Runs.new(folder: Path) -> Runs { Runs { folder, file: open_files.create_unnamed(folder) } }

// The run's records have to be in the order of their keys.
pub fn Runs.add(edit self, run: [u8]) {
  start = @file.size()
  @file.add(run)
  @ranges.push(FileRange { start, end: start + run.size })
}

// Returns a temporary file with all the lines, lowest key first. Lines with the same key stay in
// the order that they were added.
pub fn Runs.into_sorted_lines(take self, limits: Limits) -> io.File {
  var runs = self
  while runs.ranges.size > limits.fan_in { runs = runs.merge_groups(limits) }

  lines = open_files.create_unnamed(runs.folder)
  file_changes.write_from(lines, 0, (edit writer) => {
    merge(runs.file, runs.ranges, limits, record => writer.add(record[key_bytes..]))
  })

  lines
}

// Makes one run from each `fan_in` of them.
fn Runs.merge_groups(self, limits: Limits) -> Runs {
  file = open_files.create_unnamed(@folder)
  var ranges = List<FileRange>()
  file_changes.write_from(file, 0, (edit writer) => {
    for group in @ranges.chunks(limits.fan_in) {
      start = writer.position()
      merge(@file, group, limits, record => writer.add(record))
      ranges.push(FileRange { start, end: writer.position() })
    }
  })

  Runs { folder: @folder, file, ranges }
}

fn merge(file: io.File, ranges: [FileRange], limits: Limits, add: fn([u8]) fails io.Error) {
  var cursors = ranges.map(unread => Cursor { unread }), heads = Heap<Head>()
  for cursor in 0..cursors.size {
    if cursors[cursor].advance(file, limits) is some(key) {
      heads.push(Head { key, cursor }, comes_first)
    }
  }

  while heads.peek()?.cursor is some(first) {
    edit cursor = cursors[first]
    add(cursor.buffer[cursor.start..cursor.end])
    match cursor.advance(file, limits) {
      some(key) => _ = heads.replace_first(Head { key, cursor: first }, comes_first)
      none => _ = heads.pop(comes_first)
    }
  }
}

// A tie goes to the earlier run, which keeps the sort stable.
inline fn comes_first(a: Head, b: Head) -> Bool {
  (a.key < b.key) | ((a.key == b.key) & (a.cursor < b.cursor))
}

// Moves to the next record and returns its key, or returns none at the end of the run.
inline fn Cursor.advance(edit self, file: io.File, limits: Limits) -> Int? {
  @start = @end
  loop {
    line_start = @start + key_bytes
    if line_start < @buffer.size and @buffer[line_start..].find('\n') is some(line_size) {
      @end = line_start + line_size + 1
      return Int.wrap(@buffer.load_le64(@start))
    }

    if @unread.start == @unread.end { return none }
    @refill(file, limits)
  }
}

// Drops the records that are done, and reads more. The buffer doubles if one record has filled it.
fn Cursor.refill(edit self, file: io.File, limits: Limits) {
  @buffer.remove_range(0, @start)
  (@start, @end) = (0, 0)
  wanted = max(limits.buffer_bytes - @buffer.size, @buffer.size)
  size = min(wanted, @unread.end - @unread.start)
  @buffer.extend(file.read_exact(@unread.start, size) else fail file.error(:changed))
  @unread.start += size
}
