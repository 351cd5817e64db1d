// The format of a notes section, and the plain walk over one.
//
// A section is a run of notes, with nothing before or between them. Each note is:
//
//   4 bytes   its type, little-endian
//   4 bytes   the length of its payload, little-endian
//   the rest  the payload, and then padding up to a multiple of four bytes
//
// Every offset counts from the start of the section.

pub const header_size = 8

// Where a note's header is, and how long its payload is.
pub data Note { offset: Size, length: u32 }

pub data Found {
  notes: List<Note>,
  truncated_at: Size?,  // The offset of the note that runs past the end, if one does.
}

pub data Header { note_type: u32, length: u32 }

// Returns none if the note is truncated: its header or its payload runs past the section's end.
pub fn header_at(section: [u8], offset: Size) -> Header? {
  room = section.size - offset - header_size
  if room < 0 { return none }

  length = section.load_le32(offset + 4)
  if length > room { return none }
  Header { note_type: section.load_le32(offset), length }
}

// How far it is from the start of a note to the start of the next.
pub fn stride(length: u32) -> Size { header_size + (Int(length) + 3) / 4 * 4 }

pub fn Note.payload(self, section: [u8]) -> [u8] {
  from section

  start = @offset + header_size
  section[start..start + @length]
}

// Finds the notes of one type by visiting every note in turn.
pub fn walk(section: [u8], wanted: u32) -> Found {
  var notes = List<Note>(), offset: Size = 0
  while offset < section.size {
    header = header_at(section, offset) else return Found { notes, truncated_at: offset }
    if header.note_type == wanted { notes.push(Note { offset, length: header.length }) }
    offset += stride(header.length)
  }

  Found { notes, truncated_at: none }
}
