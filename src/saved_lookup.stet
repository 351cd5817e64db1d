// Looks up types in a saved index, and reads just their notes from the dump.
import io
import ./dump { Extent, SectionFile, Unreadable }
import ./file_lookup
import ./index_file { IndexFile, Label }
import ./notes { no_limit }
import ./output { Output }
import ./regions { Sizes }

pub type Refusal = out_of_date | unreadable(Unreadable)

// Prints up to `limit` notes of each type, and returns the offset of any truncated note.
pub fn print_notes(
  path: Path,
  index: IndexFile,
  types: [u32],
  handle_count: Int,
  sizes: Sizes = Sizes {},
  limit: Size = no_limit,
) -> Size? {
  // Notes are only printed from the section that was indexed, in a dump that had the label's stamp
  // when it was opened.
  claim never uses Stdout except [file_lookup.print_found]
  claim before file_lookup.print_found(section, _, _, _, _) {
    section.stamp() == index.label.dump
      and section.offset == index.label.offset
      and section.size == index.label.size
  }

  // Whatever the index holds, no payload extends beyond that section.
  claim before file_lookup.print_found(_, _, notes, _, _) {
    every note in notes { note.offset + 8 + note.length <= index.label.size }
  }

  // It only succeeds if the dump still had that stamp after the last note was printed.
  claim if succeeds {
    any SectionFile.check_untouched(section) returned _ { section.stamp() == index.label.dump }
  }

  claim before file_lookup.print_found(_, _, _, _, _) { not SectionFile.check_untouched called }
  claim if succeeds { result == index.label.truncated_at }

  {
    section = open_indexed(path, index.label, handle_count)
    var output = Output.stdout()
    for wanted in types {
      output = print_type(section, index, wanted, limit, output, sizes)
    }

    section.check_untouched()
  } catch Unreadable(e) {
    fail refusal(e)
  }

  index.label.truncated_at
}

fn open_indexed(path: Path, label: Label, handle_count: Int) -> SectionFile {
  extent = Extent { offset: label.offset, length: label.size }
  section = dump.open_section_file(path, extent, handle_count)
  if section.stamp() != label.dump { fail Refusal.out_of_date }
  section
}

// The dump that was indexed was a regular file, and the section fitted in it.
fn refusal(failure: Unreadable) -> Refusal {
  match failure {
    :too_short(_, _) | :io(io.Error { reason: :changed | :not_file, .. }) => :out_of_date
    :io(_) => :unreadable(failure)
  }
}

fn print_type(
  section: SectionFile,
  index: IndexFile,
  wanted: u32,
  limit: Size,
  take output: Output,
  sizes: Sizes,
) -> Output {
  var cursor = index.pages().seek(wanted), printed = output, left = limit
  while left > 0 and cursor.next_type() == wanted {
    notes = cursor.next_notes(wanted, min(left, sizes.saved_notes))
    left -= notes.size
    printed = file_lookup.print_found(section, wanted, notes, printed, sizes)
  }

  printed
}
