import system { FakeDisk }
import ./fixtures { header, in_file, note }
import ./sample

with Fs, Disk, FileInfo, FileControl = FakeDisk.new()

fn region_of(bytes: [u8], types: [u32], first: Size, end: Size) -> Region {
  section = in_file(bytes)
  sizes = Sizes { piece: each(8, 13, 99) }
  var window = Window(0), region = Region(Wanted(types), first)
  while region.next < end and not region.is_truncated {
    region.add_next_piece(section, edit window, Wanted(types), end, sizes)
  }

  region
}

test "a region has the wanted notes that start in it, and says where the next one is" {
  bytes = note(1, "") + note(2, "ab") + note(257, "") + note(1, "hello") + note(1, "")
  expect region_of(bytes, [1, 2, 1, 3], 8, each(29, 44)) == Region {
    first: 8,
    next: 44,
    by_slot: [[Note { offset: 28, length: 5 }], [Note { offset: 8, length: 2 }], []],
  }
}

test "a type that's no longer sought keeps its slot, and gets no notes" {
  wanted = Wanted([1, 2]).narrowed([2])
  var window = Window(0), region = Region(wanted, 0)
  region.add_next_piece(in_file(note(1, "") + note(2, "")), edit window, wanted, 16, Sizes {})
  expect region == Region { first: 0, next: 16, by_slot: [[], [Note { offset: 8, length: 0 }]] }
}

test "a region stops at a truncated note" {
  bytes = note(1, "") + each(header(1, 1), header(2, 0xffff_ffff), copy header(1, 0)[..7])
  expect region_of(bytes, [1], 0, bytes.size)
    == Region { first: 0, next: 8, is_truncated: true, by_slot: [[Note { offset: 0, length: 0 }]] }
}

// No answer depends on this, but a lookup runs on one core wherever the guess is wrong.
test "the guess is right in a sample" {
  var bytes = List<u8>(), offsets = List<Size>(), window = Window(0)
  sample.write_section(100_000, one => {
    offsets.push(bytes.size)
    bytes.extend(one)
  })

  section = in_file(bytes)
  for start in 0..99_000 by 5000 {
    expect guess_first(section, edit window, start, Sizes {})
      == offsets[offsets.partition_point(offset => offset < start)]
  }
}

test "there's no guess inside a long payload of zeros" {
  var window = Window(0)
  expect guess_first(in_file(note(1, List.filled(9000, 0))), edit window, 8192, Sizes {}) is none
}
