import system { FakeDisk }

with Fs, Disk, FileInfo, FileControl = FakeDisk.new()

test "a section is the same whatever pieces it's read in" (dump: List<u8>, cut: u8, piece: u8) {
  Fs.files["dump"] = dump
  piece_size = 1 + piece % 5
  expect read_extent(io.open("dump"), Extent { offset: 0, length: none }, piece_size) == dump

  offset = min(Int(cut), dump.size) / 2
  length = (dump.size - offset) * 2 / 3
  expect read_extent(io.open("dump"), Extent { offset, length }, piece_size)
    == dump[offset..offset + length]
}

test "pieces past the end of the file aren't made up" {
  Fs.files["dump"] = List.filled(40, u8(1))
  expect read_in_pieces(io.open("dump"), 1, 40, each(1, 3, 40)) is none
}
