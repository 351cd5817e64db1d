// Reads and searches a list of pages in a file, with one page in memory at a time.
import io
import ./notes { Note }
import ./pages { Entry, Format, are_sound }

// Why an index can't be used.
pub type Unusable = io(io.Error) | not_an_index | cut_short | damaged

pub Unusable is Shown {
  fn text(self) -> LogLine {
    match self {
      :io(e) => "{e}"
      :not_an_index => "it isn't an index"
      :cut_short => "it's cut short"
      :damaged => "it's damaged"
    }
  }
}

// The pages that lie between two offsets in a file.
pub data PageFile { file: read io.File, start: Size, end: Size, format: Format }

fn PageFile.count(self) -> Int { (@end - @start).ceil_div(@format.page_size) }

fn PageFile.read(self, number: Size) -> List<Entry> {
  at = @start + number * @format.page_size
  bytes = @file.read_exact(at, min(@format.page_size, @end - at)) catch e { fail Unusable.io(e) }
  page = bytes else fail Unusable.cut_short
  @format.decode(number, page) else fail Unusable.damaged
}

// Returns a cursor at the first entry of this type, or else of a higher one.
pub fn PageFile.seek(self, wanted: u32) -> Cursor {
  claim if succeeds { result.pages.format == @format }

  // That entry is in the first page that doesn't end with a lower type.
  var low: Size = 0, high = @count()
  while low < high {
    middle = (low + high) / 2
    entries = @read(middle)
    if entries[entries.size - 1].note_type < wanted { low = middle + 1 } else { high = middle }
  }

  var cursor = Cursor { pages: self, next_page: low }
  cursor.turn_page()
  cursor.at = cursor.entries.partition_point(entry => entry.note_type < wanted)
  cursor
}

pub type Cursor {
  pub readonly pages: PageFile,
  next_page: Size,
  entries: List<Entry> = [],
  at: Size = 0,
}
  claim are_sound(@entries, @pages.format.section_size)

// Returns none at the end of the list.
pub fn Cursor.next_type(self) -> u32? { @entries.get(@at)?.note_type }

// Moves past the next entry and returns it, if it has this type.
pub inline fn Cursor.next_of(edit self, wanted: u32) -> Entry? {
  entry = try @entries.get(@at)
  if entry.note_type != wanted { return none }

  @at += 1
  if @at == @entries.size { @turn_page() }
  entry
}

// Moves past the next notes of this type, up to `limit` of them, and returns them.
pub fn Cursor.next_notes(edit self, wanted: u32, limit: Size) -> List<Note> {
  claim @pages.format == old @pages.format
  claim if succeeds {
    every note in result { note.offset + 8 + note.length <= @pages.format.section_size }
  }

  var notes = List<Note>()
  while notes.size < limit and @next_of(wanted) is some(entry) { notes.push(entry.note()) }
  notes
}

fn Cursor.turn_page(edit self) {
  if @next_page >= @pages.count() { return }

  // Only forged pages can be out of order, but whoever prints the notes relies on it.
  entries = @pages.read(@next_page)
  if @entries.last() is some(last) and not last.precedes(entries[0]) { fail Unusable.damaged }
  @entries = entries
  @at = 0
  @next_page += 1
}
