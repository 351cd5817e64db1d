// Saves the index of a section, and lists its types.
import file_changes { Writer }
import io
import ./dump { SectionFile, Window }
import ./index_file { Label }
import ./notes { Note, first_truncated, header_size, notes_of_type, stride }
import ./page_file { Unusable }
import ./pages { Entry, Format, PageSize }
import ./regions { are_between }
import ./sorter { Sorted, Sorter }

// How the work is cut up. No answer depends on these, and tests use tiny ones.
pub data Sizes {
  piece: Size = 128 << 10,  // How many bytes of the section are read at a time.
  run: Size = 1 << 20,      // How many notes are sorted at a time.
  page: PageSize = 4096,
} where piece >= header_size

pub type NotSaved = would_replace_dump | unwritable(Unusable)

pub data Saved { notes: Sorted, truncated_at: Size? }

// The file at `path` is replaced in one step, once the new index is whole and on the disk.
pub fn save(section: SectionFile, path: Path, sizes: Sizes = Sizes {}) -> Saved {
  write_index(section, path, sizes) catch failure {
    match failure {
      io.Error(e) => fail NotSaved.unwritable(:io(e))
      Unusable(e) => fail NotSaved.unwritable(e)
      NotSaved(e) => fail e
      dump.Unreadable(e) => fail e
    }
  }
}

fn write_index(section: SectionFile, path: Path, sizes: Sizes) -> Saved {
  // Apart from its scratch file, it writes only by one save to `path`.
  claim never uses files except [
    files.read,
    Sorter.new,
    Sorter.add,
    Sorter.finish,
    file_changes.save_by_writer,
    Writer.add,
    Writer.rewrite,
    Writer.sync,
  ]
  claim before file_changes.save_by_writer(to, _, _) {
    to == path and refuse_dump(path: path) returned _
  }

  claim if succeeds { file_changes.save_by_writer returned _ }

  // That save isn't finished unless the dump was found unchanged after it had all been read.
  claim before SectionFile.check_untouched(_) {
    scan returned _ and index_file.write returned _ and not file_changes.save_by_writer returned _
  }

  claim if succeeds { SectionFile.check_untouched returned _ }

  refuse_dump(section, path)
  format = Format { page_size: sizes.page, section_size: section.size, key: 0 }
  var sorter = Sorter(path, format, sizes.run)
  truncated_at = scan(section, sizes, edit sorter)
  sorted = sorter.finish()

  label = Label {
    dump: section.stamp(),
    offset: section.offset,
    size: section.size,
    truncated_at,
    page_size: sizes.page,
  }

  file_changes.save_by_writer(path, out => {
    index_file.write(edit out, label, sorted)

    // The sync is slow, so it comes before the last checks. By now, `path` may be a link to the
    // dump.
    out.sync()
    section.check_untouched()
    refuse_dump(section, path)
  })

  Saved { notes: sorted, truncated_at }
}

fn refuse_dump(section: SectionFile, path: Path) {
  dump = section.stamp()
  if io.stat(path) is some(stat) and (stat.device, stat.inode) == (dump.device, dump.inode) {
    fail NotSaved.would_replace_dump
  }
}

// Gives the sorter each whole note in turn, and returns the offset of the truncated one.
fn scan(section: SectionFile, sizes: Sizes, edit sorter: Sorter) -> Size? {
  proved require sorter.added == []

  // For every type, it finds the walk's notes in the walk's order, and the same truncated note.
  claim every bytes: List<u8>, wanted: u32 {
    if succeeds and section.holds(bytes) {
      notes_among(sorter.added, wanted) == notes_of_type(bytes, 0, wanted)
        and result == first_truncated(bytes, 0)
    }
  }

  var window = Window(0), offset: Size = 0
  while offset < section.size {
    invariant every bytes: List<u8>, wanted: u32 {
      if section.holds(bytes) {
        window.is_part_of(bytes)
          and are_between(bytes, 0, offset, wanted, notes_among(sorter.added, wanted))
          and first_truncated(bytes, offset) == first_truncated(bytes, 0)
      }
    }

    room = section.size - offset - header_size
    if room < 0 { return offset }

    if not window.has(offset, offset + header_size) {
      window.load(section, offset, min(offset + sizes.piece, section.size))
    }

    header = window.bytes(offset, offset + header_size)
    length = header.load_le32(4)
    if length > room { return offset }
    sorter.add(Entry { offset, note_type: header.load_le32(0), length })
    offset += stride(length)
  }

  none
}

spec fn notes_among(entries: [Entry], wanted: u32) -> [Note] {
  entries.flat_map(entry => if entry.note_type == wanted { [entry.note()] } else { [] })
}

data Total { note_type: u32, notes: Size = 0, bytes: Size = 0 }

fn Total.line(self) -> Text { "type={@note_type} notes={@notes} bytes={@bytes}\n" }

// There can be as many types as notes, so each line is printed as soon as its type has ended.
pub fn print_totals(notes: Sorted) {
  io.with_stdout(add => {
    var total = Total { note_type: 0 }
    notes.each(entry => {
      if entry.note_type != total.note_type {
        if total.notes > 0 { add(total.line()) }
        total = Total { note_type: entry.note_type }
      }

      total.notes += 1
      total.bytes += entry.length
    })

    if total.notes > 0 { add(total.line()) }
  })
}
