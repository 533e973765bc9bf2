// Blocks, files and scans for the modules' tests. The files are on the test's own fake disk.
import io
import system { FakeDisk }
import ./area { Area }
import ./joined_scan { Scan }
import ./point_file { PointFile }
import ./xyz { Block, Columns }

pub fn disk_with_temp_folder() -> FakeDisk {
  var disk = FakeDisk.new()
  disk.files["/tmp/other"] = []
  disk
}

pub fn block_of(text: Str, columns: Columns? = none) -> Block {
  xyz.parse(copy text.bytes, columns)
}

pub fn file_of(text: Str, name: Str = "scan", columns: Columns? = none) -> PointFile {
  io.save("./{name}", text)
  point_file.open("./{name}", name, columns)
}

// Its one file is named "scan".
pub fn scan_of(text: Str, area: Area? = none, columns: Columns? = none) -> Scan {
  Scan.of([file_of(text, "scan", columns)], area)
}

// The files are named by their positions.
pub fn scan_of_files(texts: [Text]) -> Scan {
  Scan.of(List.filled_by(texts.size, n => file_of(texts[n], "{n}")))
}

pub fn blocks_of(scan: Scan) -> List<Block> {
  scan.fold(
    point_file.usual_piece_bytes,
    List<Block>(),
    (take block) => block,
    (edit blocks, take block) => blocks.push(block),
  )
}

// With pieces this small, one can end anywhere among a few of the lines below.
pub type PieceBytes = Int where 0 <= it <= 40

pub table Line | text: Str   | is_point: Bool {
  short        | "1 2 3"     | true
  long         | "4,5,6,red" | true
  blank        | ""          | false
  comment      | "# 7 8 9"   | false
}
