// Builds sections for tests, and works out what a lookup should find in them. It follows the format
// by itself, and reads no section, so it can't share a mistake with the program.
import codec
import io
import ./dump { Extent, SectionFile, open_section_file }
import ./indexing
import ./notes { Found, Note, walk }
import ./pages { Encoder, Entry, Format }

pub fn header(note_type: u32, length: u32) -> List<u8> {
  var bytes = List<u8>()
  bytes.put_le32(note_type)
  bytes.put_le32(length)
  bytes
}

// The padding isn't zero, so that it shows if it's taken for part of a payload.
pub fn note(note_type: u32, payload: [u8]) -> List<u8> {
  var bytes = header(note_type, u32(payload.size))
  bytes.extend(payload)
  while bytes.size % 4 != 0 { bytes.push(0xee) }
  bytes
}

// There are few types, so that generated notes often share one.
pub table Kind | note_type: u32 {
  zero         | 0
  one          | 1
  swapped_one  | 0x0100_0000
  largest      | 0xffff_ffff
}

// A section that's written from these notes, and then loses some bytes from its end.
pub data Plan { notes: List<(Kind, List<u8>)>, bytes_lost: u8 }

pub fn Plan.section(self) -> List<u8> {
  var bytes = List<u8>()
  for (kind, payload) in @notes { bytes.append(note(kind.note_type, payload)) }
  bytes.truncate(max(bytes.size - @bytes_lost, 0))
  bytes
}

pub fn Plan.expected(self, wanted: Kind) -> Found {
  size = @section().size
  var found = Found { notes: [], truncated_at: none }, offset = 0
  for (kind, payload) in @notes {
    is_whole = offset + 8 + payload.size <= size
    if is_whole and kind == wanted { found.notes.push(Note { offset, length: u32(payload.size) }) }
    if not is_whole and offset < size { found.truncated_at = offset }
    offset += note(kind.note_type, payload).size
  }

  found
}

// What a lookup should print for these notes, worked out in the plainest way.
pub fn plain_listing(section: [u8], note_type: u32, notes: [Note]) -> Text {
  notes
    .map(found => {
      payload = codec.hex(section[found.offset + 8..found.offset + 8 + found.length])
      "type={note_type} offset={found.offset} length={found.length} payload={payload}\n"
    })
    .join("")
}

// For each type, the first lines of what a lookup with no limit should print.
pub fn first_listing(section: [u8], types: [u32], limit: Size) -> Text {
  var text = ""
  for wanted in types {
    all = plain_listing(section, wanted, walk(section, wanted).notes)
    for line in all.lines().first_items(limit) { text.add("{line}\n") }
  }

  text
}

pub fn dump_around(section: [u8]) -> List<u8> { concat(["abc", section, note(1, "outside")]) }

// Saves a section with other bytes around it, and opens it as if it were large.
pub fn in_file(section: [u8]) -> SectionFile {
  io.save("dump", dump_around(section))
  open_section_file("dump", Extent { offset: 3, length: section.size }, 3)
}

pub data TinyIndex { piece: u8, run: u8, page: u8 }

pub fn TinyIndex.sizes(self) -> indexing.Sizes {
  indexing.Sizes { piece: 8 + @piece % 64, run: 1 + @run % 16, page: 27 + @page % 32 }
}

pub fn encode_pages(format: Format, entries: [Entry]) -> List<u8> {
  var bytes = List<u8>(), encoder = Encoder(format)
  for entry in entries { encoder.add(entry, page => bytes.extend(page)) }
  encoder.end_page(page => bytes.extend(page))
  bytes
}
