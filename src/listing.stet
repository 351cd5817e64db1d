// How the lookup command prints notes: a line for each, with its type, offset, length and payload.
import codec
import ./notes { Note, first_notes, first_truncated }
import ./output { Output }

// What a lookup wrote, and the offset of the truncated note if there is one.
pub data Answer { output: Output, truncated_at: Size? }

// What rules 1 to 4 and 12 ask of any lookup. With `no_limit`, `notes.walk` is proved to find just
// these notes.
pub spec fn Answer.is_right(self, section: [u8], types: [u32], limit: Size) -> Bool {
  @output.written == listing(section, types, limit) and @truncated_at == first_truncated(section, 0)
}

pub spec fn listing(section: [u8], types: [u32], limit: Size) -> [u8] {
  types.flat_map(wanted => lines(section, wanted, first_notes(section, 0, wanted, limit)))
}

pub spec fn lines(section: [u8], note_type: u32, notes: [Note]) -> [u8] {
  notes.flat_map(note => line(section, note_type, note))
}

pub spec fn line(section: [u8], note_type: u32, note: Note) -> [u8] {
  opaque

  payload = section.slice(note.offset + 8, note.offset + 8 + note.length) else []
  heading(note_type, note) + codec.hex_of(payload) + "\n"
}

pub spec fn heading(note_type: u32, note: Note) -> [u8] {
  opaque

  "type={note_type} offset={note.offset} length={note.length} payload="
}

// A payload can be gigabytes long, so it's turned into text a piece at a time.
pub const piece_size = 1 << 16

// Adds the part of a note's line that comes before its payload.
pub fn add_heading(edit text: Text, note_type: u32, note: Note) {
  claim text == old text + heading(note_type, note)

  text.add("type={note_type} offset={note.offset} length={note.length} payload=")
}

pub fn write_notes(section: [u8], note_type: u32, notes: [Note], edit output: Output) {
  claim if succeeds { output.is_shown == old output.is_shown }
  claim if succeeds {
    output.written == old output.written + lines(section, note_type, notes)
  }

  var text = ""
  for i, note in notes {
    // Each earlier note's line has been written, or is waiting in `text`.
    invariant output.written + text == old output.written + lines(section, note_type, notes[..i])

    if notes.get(i + 8) is some(later) { section.prefetch(later.offset) }
    add_line(section, note_type, note, edit text, edit output)
    if text.size >= piece_size { flush(edit text, edit output) }
  }

  flush(edit text, edit output)
}

// `text` is what's waiting to be written.
fn add_line(section: [u8], note_type: u32, note: Note, edit text: Text, edit output: Output) {
  claim if succeeds { output.is_shown == old output.is_shown }
  claim if succeeds {
    output.written + text == old output.written + old text + line(section, note_type, note)
  }

  add_heading(edit text, note_type, note)
  spec before = output.written + text
  payload = note.payload(section)
  var at: Size = 0
  while at < payload.size {
    invariant at <= payload.size and output.written + text == before + codec.hex_of(payload[..at])

    end = min(at + piece_size, payload.size)
    codec.add_hex(edit text, payload[at..end])
    proof hex_joins(payload[..at], payload[at..end])
    if text.size >= piece_size { flush(edit text, edit output) }
    at = end
  }

  text.push('\n')
}

fn flush(edit text: Text, edit output: Output) {
  claim if succeeds { output.is_shown == old output.is_shown }
  claim if succeeds {
    output.written == old output.written + old text and text.is_empty()
  }

  output.write(text)
  text.clear()
}

pub proof fn hex_joins(a: [u8], b: [u8]) {
  claim codec.hex_of(a + b) == codec.hex_of(a) + codec.hex_of(b)
}
