// The format of a notes section, and the plain walk over one.
//
// A section is a run of notes, with nothing before or between them. Each note is:
//
//   4 bytes   its type, little-endian
//   4 bytes   the length of its payload, little-endian
//   the rest  the payload, and then padding up to a multiple of four bytes
//
// Every offset counts from the start of the section.

pub const header_size = 8

// As a limit on how many notes to look up, this leaves none out, since no section has so many.
pub const no_limit = Size.largest()

// Where a note's header is, and how long its payload is.
pub data Note { offset: Size, length: u32 }

pub data Found {
  notes: List<Note>,
  truncated_at: Size?,  // The offset of the note that runs past the end, if one does.
}

pub data Header { note_type: u32, length: u32 }

// Returns none if the note is truncated: its header or its payload runs past the section's end.
pub fn header_at(section: [u8], offset: Size) -> Header? {
  room = section.size - offset - header_size
  if room < 0 { return none }

  length = section.load_le32(offset + 4)
  if length > room { return none }
  Header { note_type: section.load_le32(offset), length }
}

// How far it is from the start of a note to the start of the next.
pub fn stride(length: u32) -> Size { header_size + (Int(length) + 3) / 4 * 4 }

// Asks for the memory that a walk will reach soon after this note. Where a note starts depends on
// the note before it, so a walk would otherwise wait for one cache miss after another.
pub inline fn prefetch_after(section: [u8], offset: Size, length: u32) {
  // Among long notes, few of the lines would hold a header.
  if length > page_size / 4 or offset >= section.size - block_size { return }

  // Memory delivers more from four pages at once than from one. So while the walk crosses one block
  // of four pages, this crosses each page of the next, at a quarter of the walk's pace.
  far = (offset / block_size + 1) * block_size + offset % block_size / 4
  for page in 0..4 { section.prefetch(far + page * page_size) }

  // These bring the next few headers into the nearest cache.
  for line in 8..11 { section.prefetch(offset + line * cache_line_size) }
}

const cache_line_size = 64
const page_size = 4096
const block_size = 4 * page_size

pub fn Note.payload(self, section: [u8]) -> [u8] {
  from section
  require @offset + header_size + @length <= section.size
  claim result == section[@offset + 8..@offset + 8 + @length]

  start = @offset + header_size
  section[start..start + @length]
}

// Finds the notes of one type by visiting every note in turn.
pub fn walk(section: [u8], wanted: u32) -> Found {
  // It finds just the notes of this type that come before the first truncated one, in order.
  claim result.notes == notes_of_type(section, 0, wanted)
  claim every note in result.notes { note.length == declared_length(section, note.offset) }
  claim result.truncated_at == first_truncated(section, 0)

  // No payload extends beyond the section.
  claim every note in result.notes { note.offset + 8 + note.length <= section.size }

  // No note is given twice or overlaps another, and none reaches the truncated one.
  claim every i in 1..result.notes.size {
    result.notes[i - 1].offset + 8 + result.notes[i - 1].length <= result.notes[i].offset
  }

  claim if result.truncated_at is some(end) {
    end < section.size and every note in result.notes { note.offset + 8 + note.length <= end }
  }

  claim never panics
  claim terminates

  var notes = List<Note>(), offset: Size = 0
  while offset < section.size {
    invariant notes + notes_of_type(section, offset, wanted) == notes_of_type(section, 0, wanted)
    invariant first_truncated(section, offset) == first_truncated(section, 0)
    invariant every note in notes { note.offset + 8 + note.length <= min(offset, section.size) }

    header = header_at(section, offset) else return Found { notes, truncated_at: offset }
    prefetch_after(section, offset, header.length)
    if header.note_type == wanted { notes.push(Note { offset, length: header.length }) }
    offset += stride(header.length)
  }

  Found { notes, truncated_at: none }
}

// Walks until it has `limit` notes of one type, or meets the section's end or a truncated note.
// Returns those notes, and the offset at which it stopped.
pub fn walk_first(section: [u8], wanted: u32, limit: Size) -> (List<Note>, Size) {
  claim result.0 == first_notes(section, 0, wanted, limit)
  claim first_truncated(section, result.1) == first_truncated(section, 0)
  claim never panics
  claim terminates

  var notes = List<Note>(), offset: Size = 0
  while notes.size < limit and header_at(section, offset) is some(header) {
    prefetch_after(section, offset, header.length)
    if header.note_type == wanted { notes.push(Note { offset, length: header.length }) }
    offset += stride(header.length)
  }

  (notes, offset)
}

// Walks on from the note at `start`, and returns the offset of the truncated note if there is one.
pub fn find_truncated(section: [u8], start: Size) -> Size? {
  claim result == first_truncated(section, start)
  claim never panics
  claim terminates

  var offset = start
  while offset < section.size {
    header = header_at(section, offset) else return offset
    prefetch_after(section, offset, header.length)
    offset += stride(header.length)
  }

  none
}

// The format again, for the claims. It shares no code with the walk, so that one slip can't change
// both.

pub spec fn declared_length(section: [u8], offset: Int) -> Int { section.le32(offset + 4) else 0 }

pub spec fn is_whole(section: [u8], offset: Int) -> Bool {
  0 <= offset and offset + 8 + declared_length(section, offset) <= section.size
}

pub spec fn next_offset(section: [u8], offset: Int) -> Int {
  length = declared_length(section, offset)
  padding = if length % 4 == 0 { 0 } else { 4 - length % 4 }
  offset + 8 + length + padding
}

// The offset of the first note, from this one on, that runs past the end of the section.
pub spec fn first_truncated(section: [u8], offset: Int) -> Int? {
  decreases section.size - offset
  claim if result is some(end) { not is_whole(section, end) }

  if offset >= section.size { return none }
  if not is_whole(section, offset) { return offset }
  first_truncated(section, next_offset(section, offset))
}

// One type's notes, from this note on, up to the first one that isn't whole.
pub spec fn notes_of_type(section: [u8], offset: Int, wanted: u32) -> [Note] {
  decreases section.size - offset
  claim every note in result { note.offset + 8 + note.length <= section.size }
  claim result.size == 0 or (offset >= 0 and result.size <= section.size - offset)

  if not is_whole(section, offset) { return [] }
  later = notes_of_type(section, next_offset(section, offset), wanted)
  if section.le32(offset) != wanted { return later }
  [Note { offset, length: u32(declared_length(section, offset)) }] + later
}

// The first `limit` of those, or all of them if there are fewer.
pub spec fn first_notes(section: [u8], offset: Int, wanted: u32, limit: Size) -> [Note] {
  // `no_limit` leaves none out.
  claim if limit == no_limit and section.size <= Size.largest() {
    result == notes_of_type(section, offset, wanted)
  }

  notes_of_type(section, offset, wanted).first_items(limit)
}
