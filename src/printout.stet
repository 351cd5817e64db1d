// The lines for some notes of a section that's in a file. Any core can make them, and they're
// printed in their turn.
import codec
import ./dump { SectionFile, Window }
import ./listing
import ./notes { Note, header_size }
import ./output { Output }
import ./regions { Sizes }

pub data Printout {
  note_type: u32,
  text: Text = "",

  // A note that's too long to hold as text, which is read as it's printed. It's longer than a whole
  // region or batch, so it's the last in either.
  long_note: Note? = none,
}

// Reading past a gap of this many bytes costs about as much as another call to read.
const longest_gap = 3000

const usual_heading_size = 48

// Adds a line for each note, and reads any that aren't in the window already.
pub fn Printout.add(
  edit self,
  section: SectionFile,
  edit window: Window,
  notes: [Note],
  sizes: Sizes,
) {
  @text.reserve(notes.sum(note => usual_heading_size + 2 * min(Int(note.length), sizes.region)))
  for i, note in notes {
    if @long_note is not none { panic("no note follows a long one") }
    if note.length > sizes.region {
      @long_note = note
      continue
    }

    if not window.has(note.offset, end_of(note)) {
      window.load(section, note.offset, end_of_run(notes[i..], sizes))
    }

    bytes = window.bytes(note.offset, end_of(note))
    check_header(section, bytes, @note_type, note)
    listing.add_heading(edit @text, @note_type, note)
    codec.add_hex(edit @text, bytes[header_size..])
    @text.push('\n')
  }
}

pub fn Printout.print(self, section: SectionFile, edit output: Output) {
  output.write(@text)
  note = @long_note else return

  var window = Window(0), text = ""
  start = note.offset + header_size
  window.load(section, note.offset, start)
  check_header(section, window.bytes(note.offset, start), @note_type, note)
  listing.add_heading(edit text, @note_type, note)
  for at in start..end_of(note) by listing.piece_size {
    end = min(at + listing.piece_size, end_of(note))
    window.load(section, at, end)
    codec.add_hex(edit text, window.bytes(at, end))
    if end == end_of(note) { text.push('\n') }
    output.write(text)
    text.clear()
  }
}

fn end_of(note: Note) -> Size { note.offset + header_size + note.length }

// Where to stop reading, to get the first note and those that follow it closely.
fn end_of_run(notes: [Note], sizes: Sizes) -> Size {
  var end = end_of(notes[0])
  for note in notes[1..] {
    if note.offset - end > longest_gap or end_of(note) - notes[0].offset > sizes.piece { break }
    end = end_of(note)
  }

  end
}

// A note is read once to index it and again to print it, and the dump could change in between.
fn check_header(section: SectionFile, bytes: [u8], note_type: u32, note: Note) {
  if bytes.load_le32(0) != note_type or bytes.load_le32(4) != note.length { fail section.changed() }
}
