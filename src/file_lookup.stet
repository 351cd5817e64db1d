// Looks up types in a section that's left in its file. All cores index it, in one pass and for just
// those types, and then read back the payloads that the index points to.
import cores
import ./dump { SectionFile, Window }
import ./notes { Note }
import ./packed { PackedNotes }
import ./printout { Printout }
import ./regions { Region, Sizes, Wanted, guess_first }

// Prints the notes of each type, and returns the offset of the truncated note if there is one.
pub fn print_notes(section: SectionFile, types: [u32], sizes: Sizes = Sizes {}) -> Size? {
  wanted = Wanted(types)
  index = build_index(section, wanted, sizes)
  for note_type in types {
    print_batches(section, note_type, index.by_slot[wanted.slots[note_type]].batches, sizes)
  }

  section.check_unchanged()
  if index.next < section.size { index.next } else { none }
}

type FileIndex {
  by_slot: List<Batches>,
  next: Size,  // The offset of the first note that isn't indexed.
}

// One type's notes in the section's order, cut into jobs for printing.
type Batches { batches: List<PackedNotes> = [], room_in_last: Int = 0 }

// Printing a note's heading is about as much work as this many bytes of payload.
const heading_weight = 64

fn Batches.push(edit self, note: Note, sizes: Sizes) {
  if @room_in_last <= 0 {
    @batches.push(PackedNotes())
    @room_in_last = sizes.batch
  }

  @batches[@batches.size - 1].push(note)
  @room_in_last -= heading_weight + note.length
}

fn build_index(section: SectionFile, wanted: Wanted, sizes: Sizes) -> FileIndex {
  cores.fold(
    List.filled_by(section.size.ceil_div(sizes.region), job => job),
    :in_order,
    FileIndex { by_slot: List.filled(wanted.slots.size, Batches {}), next: 0 },
    job => (job, guess_region(section, wanted, job, sizes)),
    (edit index, take done) => {
      (job, guessed) = take done

      // No note starts here, or an earlier one was truncated.
      (start, end) = region_bounds(section, job, sizes)
      if not (start <= index.next < end) { return }

      // A region only counts if it was read from where the one before it left off.
      if guessed is some(region) and region.first == index.next {
        index.add(region, sizes)
      } else {
        var window = Window(job)
        index.add(Region(section, edit window, wanted, index.next, end, sizes), sizes)
      }
    },
  )
}

fn guess_region(section: SectionFile, wanted: Wanted, job: Size, sizes: Sizes) -> Region? {
  var window = Window(job)
  (start, end) = region_bounds(section, job, sizes)
  first = try guess_first(section, edit window, start, sizes)
  Region(section, edit window, wanted, first, end, sizes)
}

fn region_bounds(section: SectionFile, job: Size, sizes: Sizes) -> (Size, Size) {
  (job * sizes.region, min((job + 1) * sizes.region, section.size))
}

fn FileIndex.add(edit self, region: Region, sizes: Sizes) {
  require region.first == @next

  for slot, found in region.by_slot {
    for note in found { @by_slot[slot].push(note, sizes) }
  }

  @next = region.next
}

fn print_batches(section: SectionFile, note_type: u32, batches: [PackedNotes], sizes: Sizes) {
  _ = cores.fold(
    List.filled_by(batches.size, job => job),
    :in_order,
    0,
    job => {
      var window = Window(job), printout = Printout { note_type }
      printout.add(section, edit window, batches[job].unpack(), sizes)
      printout
    },
    (edit _, take printout) => printout.print(section),
  )
}
