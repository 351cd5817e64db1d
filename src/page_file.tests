import system { FakeDisk }
import ./fixtures { encode_pages }

with Fs, Disk, FileInfo, FileControl = FakeDisk.new()

const format = Format { page_size: 40, section_size: 1 << 20, key: 7 }

// A sorted list of empty notes that have these types.
fn entries_of(types: [u32]) -> List<Entry> {
  List
    .filled_by(types.size, i => Entry { offset: 8 * i, note_type: types[i], length: 0 })
    .sorted_by(entry => entry.note_type)
}

// Finds a type's notes, `limit` at a time, in a file that has other bytes around these pages.
fn find(bytes: [u8], wanted: u32, limit: Size = 1000) -> List<Note> {
  Fs.files["pages"] = concat(["abc", bytes, "def"])
  file = io.open("pages")
  var cursor = PageFile { file, start: 3, end: 3 + bytes.size, format }.seek(wanted)
  var found = List<Note>()
  while cursor.next_type() == wanted { found.append(cursor.next_notes(wanted, limit)) }
  found
}

fn notes_of(entries: [Entry], wanted: u32) -> List<Note> {
  entries.filter(entry => entry.note_type == wanted).map(entry => entry.note())
}

test "a search finds all of a type's notes, wherever the pages end" (types: List<u8>, limit: u8) {
  entries = entries_of(types.map(number => u32(1 + number % 4 * 2)))
  for wanted in 0..=8 {
    expect find(encode_pages(format, entries), u32(wanted), 1 + limit % 9)
      == notes_of(entries, u32(wanted))
  }
}

test "it reads few pages of a long list" {
  entries = entries_of(List.filled_by(4000, i => u32(2 * i)))
  bytes = encode_pages(format, entries)
  expect bytes.size > 900 * format.page_size

  wanted = u32(each(0, 1, 3998, 3999, 7998, 9000))
  expect find(bytes, wanted) == notes_of(entries, wanted)
  expect Disk.read_at.calls.size + Disk.read_at_yielding.calls.size <= 12
}

test "a search fails on a damaged page, unless it doesn't need it" {
  entries = entries_of(List.filled_by(60, i => u32(i / 12)))
  var bytes = encode_pages(format, entries)
  edit byte = bytes[each(0..bytes.size)]
  byte = ~byte

  var refusals = 0
  for wanted in 0..5 {
    found = find(bytes, u32(wanted)) catch Unusable(e) {
      expect e is :damaged
      refusals += 1
      continue
    }

    expect found == notes_of(entries, u32(wanted))
  }

  expect refusals > 0
}

test "forged pages whose notes go backward are refused" {
  forward = entries_of([1; 6])
  expect encode_pages(format, forward).size > format.page_size  // The last one starts a page.
  expect find(encode_pages(format, forward[..5] + [forward[each(0, 4)]]), 1) fails :damaged
}
