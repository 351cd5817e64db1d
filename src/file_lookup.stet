// Looks up types in a section that's left in its file. All cores index it, in one pass and for just
// those types. The first type's notes are printed as they're indexed, so that the reader of the
// output needn't wait. The other types' payloads are then read back from where the index says.
import cores
import ./dump { SectionFile, Window }
import ./listing { Answer }
import ./notes { Note }
import ./output { Output }
import ./packed { PackedNotes }
import ./printout { Printout }
import ./regions { Region, Sizes, Wanted, guess_first }

// Prints the notes of each type, and returns the offset of the truncated note if there is one.
pub fn print_notes(section: SectionFile, types: [u32], sizes: Sizes = Sizes {}) -> Size? {
  require types.size > 0

  query = Query { section, types, wanted: Wanted(types), sizes }
  answer = query.answer(Output.stdout())

  // A dump that was only added to gives the same answer again.
  if section.has_grown() {
    again = query.answer(Output.hidden())
    if again.output.checksum != answer.output.checksum { fail section.changed() }
  }

  answer.truncated_at
}

type Query { section: read SectionFile, types: [u32], wanted: Wanted, sizes: Sizes }

fn Query.answer(self, take output: Output) -> Answer {
  FileIndex { by_slot, next, output: first_printed } = take @index_and_print_first(output)
  var printed = first_printed
  for note_type in @types[1..] {
    printed = @print_batches(note_type, by_slot[@wanted.slots[note_type]].batches, printed)
  }

  Answer { output: printed, truncated_at: if next < @section.size { next } else { none } }
}

type FileIndex {
  by_slot: List<Batches>,
  next: Size,      // The offset of the first note that isn't indexed.
  output: Output,  // This has had the first type's notes that come before that one.
}

// One type's notes in the section's order, cut into jobs for printing.
type Batches { batches: List<PackedNotes> = [], room_in_last: Int = 0 }

// Printing a note's heading is about as much work as this many bytes of payload.
const heading_weight = 64

fn Batches.push(edit self, note: Note, sizes: Sizes) {
  if @room_in_last <= 0 {
    @batches.push(PackedNotes())
    @room_in_last = sizes.batch
  }

  edit last = @batches[@batches.size - 1]
  last.push(note)
  @room_in_last -= heading_weight + note.length
  if @room_in_last <= 0 { last.shrink_to_fit() }
}

// A region's index, and the lines for its notes of the first type.
data Indexed { region: Region, printout: Printout }

fn Query.index_and_print_first(self, take output: Output) -> FileIndex {
  cores.fold(
    List.filled_by(@section.size.ceil_div(@sizes.region), job => job),
    :in_order,
    FileIndex { by_slot: List.filled(@wanted.slots.size, Batches {}), next: 0, output },
    job => (job, @index_from_guess(job)),
    (edit index, take done) => {
      (job, guessed) = take done

      // No note starts here, or an earlier one was truncated.
      (start, end) = @region_bounds(job)
      if not (start <= index.next < end) { return }

      // A region only counts if it was read from where the one before it left off.
      if guessed is some(indexed) and indexed.region.first == index.next {
        @accept(edit index, indexed)
      } else {
        var window = Window(job)
        @accept(edit index, @index_region(edit window, index.next, end))
      }
    },
  )
}

fn Query.region_bounds(self, job: Size) -> (Size, Size) {
  (job * @sizes.region, min((job + 1) * @sizes.region, @section.size))
}

fn Query.index_from_guess(self, job: Size) -> Indexed? {
  var window = Window(job)
  (start, end) = @region_bounds(job)
  first = try guess_first(@section, edit window, start, @sizes)
  @index_region(edit window, first, end)
}

fn Query.index_region(self, edit window: Window, first: Size, end: Size) -> Indexed {
  var region = Region(@wanted, first), printout = Printout { note_type: @types[0] }
  while region.next < end and not region.is_truncated {
    // Each piece's notes are listed while they're still in the window.
    listed = region.by_slot[0].size
    region.add_next_piece(@section, edit window, @wanted, end, @sizes)
    printout.add(@section, edit window, region.by_slot[0][listed..], @sizes)
  }

  // The first type's notes are only kept if it's asked for again.
  if not @types[1..].has(@types[0]) { region.by_slot[0] = [] }
  Indexed { region, printout }
}

fn Query.accept(self, edit index: FileIndex, indexed: Indexed) {
  require indexed.region.first == index.next

  indexed.printout.print(@section, edit index.output)
  for slot, found in indexed.region.by_slot {
    for note in found { index.by_slot[slot].push(note, @sizes) }
  }

  index.next = indexed.region.next
  index.output.mark(index.next)
}

fn Query.print_batches(
  self,
  note_type: u32,
  batches: [PackedNotes],
  take output: Output,
) -> Output {
  cores.fold(
    List.filled_by(batches.size, job => job),
    :in_order,
    output,
    job => {
      var window = Window(job), printout = Printout { note_type }
      printout.add(@section, edit window, batches[job].unpack(), @sizes)
      printout
    },
    (edit printed, take printout) => printout.print(@section, edit printed),
  )
}
