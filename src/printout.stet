// The lines for some notes of a section that's in a file. Any core can make them, and they're
// printed in their turn.
import codec
import ./dump { SectionFile, Window }
import ./listing { heading, hex_joins, line, lines }
import ./notes { Note, header_size }
import ./output { Output }
import ./regions { Sizes }

pub data Printout {
  note_type: u32,
  text: Text = "",

  // A note that's too long to hold as text, which is read as it's printed. It's longer than a whole
  // region or batch, so it's the last in either.
  long_note: Note? = none,
}

// All that it will print, if the section has these bytes.
pub spec fn Printout.in_full(self, bytes: [u8]) -> [u8] {
  if @long_note is some(note) { @text.bytes + line(bytes, @note_type, note) } else { @text.bytes }
}

// Reading past a gap of this many bytes costs about as much as another call to read.
const longest_gap = 3000

const usual_heading_size = 48

// Adds a line for each note, and reads any that aren't in the window already.
pub fn Printout.add(
  edit self,
  section: SectionFile,
  edit window: Window,
  notes: [Note],
  sizes: Sizes,
) {
  claim @note_type == old @note_type
  claim every bytes: List<u8> {
    if succeeds and section.holds(bytes) and (old window).is_part_of(bytes) {
      window.is_part_of(bytes)
        and @in_full(bytes) == (old self).in_full(bytes) + lines(bytes, @note_type, notes)
    }
  }

  @text.reserve(notes.sum(note => usual_heading_size + 2 * min(Int(note.length), sizes.region)))
  for i, note in notes {
    if @long_note is not none { panic("no note follows a long one") }
    if note.length > sizes.region {
      @long_note = note
      continue
    }

    if not window.has(note.offset, end_of(note)) {
      window.load(section, note.offset, end_of_run(notes[i..], sizes))
    }

    whole_note = window.bytes(note.offset, end_of(note))
    check_header(section, whole_note, @note_type, note)
    add_line(edit @text, @note_type, note, whole_note)
  }
}

inline fn add_line(edit text: Text, note_type: u32, note: Note, whole_note: [u8]) {
  proved require whole_note.size == header_size + note.length
  claim every bytes: List<u8> {
    if appears_at(bytes, whole_note, note.offset) {
      text == old text + line(bytes, note_type, note)
    }
  }

  listing.add_heading(edit text, note_type, note)
  codec.add_hex(edit text, whole_note[header_size..])
  text.push('\n')
}

pub fn Printout.print(self, section: SectionFile, edit output: Output) {
  claim if succeeds { output.is_shown == old output.is_shown }
  claim every bytes: List<u8> {
    if succeeds and section.holds(bytes) { output.written == old output.written + @in_full(bytes) }
  }

  output.write(@text)
  if @long_note is some(note) { print_long(section, @note_type, note, edit output) }
}

fn print_long(section: SectionFile, note_type: u32, note: Note, edit output: Output) {
  claim if succeeds { output.is_shown == old output.is_shown }
  claim every bytes: List<u8> {
    if succeeds and section.holds(bytes) {
      output.written == old output.written + line(bytes, note_type, note)
    }
  }

  var window = Window(0), text = ""
  start = note.offset + header_size
  window.load(section, note.offset, start)
  check_header(section, window.bytes(note.offset, start), note_type, note)
  listing.add_heading(edit text, note_type, note)
  var at = start
  while at < end_of(note) {
    invariant every bytes: List<u8> {
      if section.holds(bytes) {
        at <= bytes.size
          and output.written + text
            == old output.written + heading(note_type, note) + codec.hex_of(bytes[start..at])
      }
    }

    end = min(at + listing.piece_size, end_of(note))
    window.load(section, at, end)
    piece = window.bytes(at, end)
    codec.add_hex(edit text, piece)
    prove every bytes: List<u8> {
      if appears_at(bytes, piece, at) {
        codec.hex_of(bytes[start..end]) == codec.hex_of(bytes[start..at]) + codec.hex_of(piece)
      }
    } by {
      // The payload so far is what came before, and then this piece.
      prove bytes[start..end] == bytes[start..at] + piece
      hex_joins(bytes[start..at], piece)
    }

    output.write(text)
    text.clear()
    at = end
  }

  text.push('\n')
  output.write(text)
}

fn end_of(note: Note) -> Size { note.offset + header_size + note.length }

// Where to stop reading, to get the first note and those that follow it closely.
fn end_of_run(notes: [Note], sizes: Sizes) -> Size {
  var end = end_of(notes[0])
  for note in notes[1..] {
    if note.offset - end > longest_gap or end_of(note) - notes[0].offset > sizes.piece { break }
    end = end_of(note)
  }

  end
}

// A note is read once to index it and again to print it, and the dump could change in between.
fn check_header(section: SectionFile, bytes: [u8], note_type: u32, note: Note) {
  if bytes.load_le32(0) != note_type or bytes.load_le32(4) != note.length { fail section.changed() }
}
