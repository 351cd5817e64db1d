// How the lookup command prints notes.
import codec
import io
import ./notes { Note }

// A payload can be gigabytes long, so it's turned into text a piece at a time.
const piece_size = 1 << 16

// Writes a line for each note, with its type, offset, length and payload.
pub fn write_notes(section: [u8], note_type: u32, notes: [Note], add: fn([u8]) fails io.Error) {
  for note in notes {
    add("type={note_type} offset={note.offset} length={note.length} payload=")
    for piece in note.payload(section).chunks(piece_size) { add(codec.hex(piece)) }
    add("\n")
  }
}
