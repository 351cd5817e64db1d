// How the lookup command prints notes: a line for each, with its type, offset, length and payload.
import codec
import io
import ./notes { Note }

// A payload can be gigabytes long, so it's turned into text a piece at a time.
pub const piece_size = 1 << 16

// Adds the part of a note's line that comes before its payload.
pub fn add_heading(edit text: Text, note_type: u32, note: Note) {
  text.add("type={note_type} offset={note.offset} length={note.length} payload=")
}

pub fn write_notes(section: [u8], note_type: u32, notes: [Note], add: fn([u8]) fails io.Error) {
  var text = ""
  for i, note in notes {
    if notes.get(i + 8) is some(later) { section.prefetch(later.offset) }
    add_heading(edit text, note_type, note)
    for piece in note.payload(section).chunks(piece_size) {
      codec.add_hex(edit text, piece)
      if text.size >= piece_size { flush(edit text, add) }
    }

    text.push('\n')
    if text.size >= piece_size { flush(edit text, add) }
  }

  flush(edit text, add)
}

fn flush(edit text: Text, add: fn([u8]) fails io.Error) {
  add(text)
  text.clear()
}
