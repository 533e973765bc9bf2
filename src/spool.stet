// Temporary storage that all cores can add to at once. It has several files, since only one core at
// a time can write to each. They have no names, so they can't be left behind.
import cores
import io
import ./open_files

// Where each file of each spool ends.
locked port Ends = FileEnds { open, reserve }

default Ends = FileEnds {}

type FileEnds { ends: List<Size> = [] }

// Returns the number of a new, empty file.
fn FileEnds.open(edit self) -> Size {
  @ends.push(0)
  @ends.size - 1
}

// Returns the offset of room that nobody else will get.
fn FileEnds.reserve(edit self, file: Size, size: Size) -> Size {
  replace(edit @ends[file], @ends[file] + size)
}

// A spool's files are called its shelves.
pub type Spool { files: List<io.File>, numbers: List<Size> }

pub data Extent { shelf: Size, start: Size, size: Size }

pub fn Spool.new(folder: Path, shelves: Size) -> Spool {
  Spool {
    files: List.filled_by(shelves, _ => open_files.create_unnamed(folder)),
    numbers: List.filled_by(shelves, _ => Ends.open()),
  }
}

pub fn Spool.shelves(self) -> Size { @files.size }

pub fn Spool.add(self, shelf: Size, bytes: [u8]) -> Extent {
  start = Ends.reserve(@numbers[shelf], bytes.size)
  @files[shelf].write_at(start, bytes)
  Extent { shelf, start, size: bytes.size }
}

pub fn Spool.read(self, extent: Extent) -> List<u8> {
  file = @files[extent.shelf]
  file.read_exact(extent.start, extent.size) else fail file.error(:changed)
}

// Fills the start of `buffer`, to save making a new one.
pub fn Spool.read_into(self, extent: Extent, edit buffer: [u8]) {
  file = @files[extent.shelf]
  if file.read_at(extent.start, edit buffer[..extent.size]) < extent.size {
    fail file.error(:changed)
  }
}

// Frees all its room on all cores, which is quicker than dropping it.
pub fn Spool.discard_all(self) { _ = cores.map(@files, file => file.resize(0)) }

// Frees the room that a shelf takes. Nothing on it can be read afterward.
pub fn Spool.discard(self, shelf: Size) { @files[shelf].resize(0) }

pub fn Extent.part(self, from: Size, to: Size) -> Extent {
  require from <= to <= @size

  Extent { shelf: @shelf, start: @start + from, size: to - from }
}
