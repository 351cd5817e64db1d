// Looks up types in a section that's left in its file. All cores index it, in one pass and for just
// those types. The first type's notes are printed as they're indexed, so that the reader of the
// output needn't wait. The other types' payloads are then read back from where the index says.
// If each type reaches a limit first, the rest of the section is read last, for a truncated note.
import cores
import ./dump { SectionFile, Window }
import ./listing { Answer, lines, listing }
import ./notes { Note, first_notes, first_truncated, no_limit }
import ./output { Output }
import ./packed { PackedNotes }
import ./printout { Printout }
import ./regions { Region, Sizes, Wanted, are_between, guess_first }

// Prints up to `limit` notes of each type.
pub fn print_notes(
  section: SectionFile,
  types: [u32],
  take output: Output,
  sizes: Sizes = Sizes {},
  limit: Size = no_limit,
) -> Answer {
  require types.size > 0
  proved require output.written == []
  claim if succeeds { result.output.is_shown == output.is_shown }
  claim every bytes: List<u8> {
    if succeeds and section.holds(bytes) { result.is_right(bytes, types, limit) }
  }

  query = Query { section, types, wanted: Wanted(types), limit, sizes }
  answer = query.answer(output)

  // A dump that was only added to, or renamed, gives the same answer again.
  if section.may_have_changed() {
    again = query.answer(Output.hidden())
    if again.output.checksum != answer.output.checksum { fail section.changed() }
  }

  answer
}

type Query { section: read SectionFile, types: [u32], wanted: Wanted, limit: Size, sizes: Sizes }
  where types.size > 0

fn Query.answer(self, take output: Output) -> Answer {
  proved require output.written == []
  claim if succeeds { result.output.is_shown == output.is_shown }
  claim every bytes: List<u8> {
    if succeeds and @section.holds(bytes) { result.is_right(bytes, @types, @limit) }
  }

  index = @index_and_print_first(output)
  has_ended = @has_ended(index)
  FileIndex { by_slot, next, truncated_at, regions_done, output: first_printed, .. } = take index
  var printed = first_printed
  for i in 1..@types.size {
    invariant every bytes: List<u8> {
      if @section.holds(bytes) { printed.written == listing(bytes, @types[..i], @limit) }
    }

    batches = by_slot[@wanted.slots[@types[i]]].batches
    printed = print_batches(@section, @types[i], batches, printed, @sizes)
  }

  if has_ended { return Answer { output: printed, truncated_at } }

  later = @find_truncated(next, regions_done)
  if later is some(offset) { printed.mark(offset) }
  Answer { output: printed, truncated_at: later }
}

type FileIndex {
  by_slot: List<Batches>,
  output: Output,    // This has had the first type's notes that are indexed.
  lines_left: Size,  // How many more of those it may have.
  next: Size = 0,    // The offset of the first note that isn't indexed.
  truncated_at: Size? = none,
  regions_done: Size = 0,
}

// Whether the index has all that the walk finds before `next`, up to the limit.
spec fn Query.is_indexed(self, index: FileIndex, bytes: [u8]) -> Bool {
  first_truncated(bytes, 0) == first_truncated(bytes, index.next)
    and (index.truncated_at is none
      or (index.truncated_at == index.next and index.truncated_at == first_truncated(bytes, 0)))
    and @has_listed(bytes, index.next, index.lines_left, index.output.written)
    and index.by_slot.size == @wanted.slots.size
    and every note_type, slot in @wanted.slots {
      if @types[1..].has(note_type) {
        index.by_slot[slot].has_all_before(bytes, index.next, note_type, @limit)
      }
    }
}

// Whether the text has the first type's lines, but for the next `left` of them from `next` on.
spec fn Query.has_listed(self, bytes: [u8], next: Int, left: Size, text: [u8]) -> Bool {
  lines(bytes, @types[0], first_notes(bytes, 0, @types[0], @limit))
    == text + lines(bytes, @types[0], first_notes(bytes, next, @types[0], left))
}

// Whether it seeks each type that hasn't reached the limit.
spec fn Query.seeks_enough(self, index: FileIndex) -> Bool {
  (index.lines_left == 0 or @wanted.seeks(@types[0]))
    and index.by_slot.size == @wanted.slots.size
    and every note_type, slot in @wanted.slots {
      if @types[1..].has(note_type) {
        index.by_slot[slot].notes_left == 0 or @wanted.seeks(note_type)
      }
    }
}

// One type's notes in the section's order, cut into jobs for printing.
type Batches {
  batches: List<PackedNotes> = [],
  room_in_last: Int = 0,
  notes_left: Size,  // How many more notes the limit allows.
}

spec fn notes_in(batches: [PackedNotes]) -> [Note] { batches.flat_map(batch => batch.notes) }

spec fn Batches.has_all_before(self, bytes: [u8], next: Int, note_type: u32, limit: Size) -> Bool {
  first_notes(bytes, 0, note_type, limit)
    == notes_in(@batches) + first_notes(bytes, next, note_type, @notes_left)
}

// A type's first notes from `first` on are those before `next`, and then as many more as fit.
proof fn split_first(
  bytes: [u8],
  first: Int,
  next: Int,
  note_type: u32,
  found: [Note],
  left: Size,
) {
  require left == 0 or are_between(bytes, first, next, note_type, found)
  claim first_notes(bytes, first, note_type, left)
    == found.first_items(left) + first_notes(bytes, next, note_type, left - min(found.size, left))
}

// Printing a note's heading is about as much work as this many bytes of payload.
const heading_weight = 64

fn Batches.push(edit self, note: Note, sizes: Sizes) {
  claim notes_in(@batches) == notes_in(old @batches) + [note]

  if @room_in_last <= 0 {
    @batches.push(PackedNotes())
    @room_in_last = sizes.batch
  }

  edit last = @batches[@batches.size - 1]
  last.push(note)
  @room_in_last -= heading_weight + note.length
  if @room_in_last <= 0 { last.shrink_to_fit() }
}

// A region's index, and its notes of the first type with their lines.
data Indexed { region: Region, listed: List<Note>, printout: Printout }

// Whether it has all that a walk finds, if that starts at the region's first offset.
spec fn Query.is_right(self, indexed: Indexed, bytes: [u8]) -> Bool {
  region = indexed.region
  region.ends_right(bytes)
    and (not @wanted.seeks(@types[0])
      or are_between(bytes, region.first, region.next, @types[0], indexed.listed))
    and indexed.printout.in_full(bytes) == lines(bytes, @types[0], indexed.listed)
    and region.by_slot.size == @wanted.slots.size
    and every note_type, slot in @wanted.slots {
      if @types[1..].has(note_type) and @wanted.seeks(note_type) {
        are_between(bytes, region.first, region.next, note_type, region.by_slot[slot])
      }
    }
}

// Each stage takes the index this many times as far. Cores wait between stages, so there are few.
const stage_growth = 4

// Indexes the section in stages, until it ends or each type has reached the limit. A stage only
// seeks the types that haven't.
fn Query.index_and_print_first(self, take output: Output) -> FileIndex {
  proved require output.written == []
  claim if succeeds { result.output.is_shown == output.is_shown }
  claim if succeeds { @has_covered(result) }
  claim if succeeds { @has_ended(result) or @has_reached_limit(result) }
  claim every bytes: List<u8> {
    if succeeds and @section.holds(bytes) { @is_indexed(result, bytes) }
  }

  var index = @new_index(output)
  while not @has_ended(index) {
    invariant index.output.is_shown == old output.is_shown and @has_covered(index)
    invariant every bytes: List<u8> {
      if @section.holds(bytes) { @is_indexed(index, bytes) }
    }

    sought = @types_under_limit(index)
    if sought.is_empty() { break }

    end = if @limit == no_limit {
      @region_count()
    } else {
      min(max(@sizes.first_stage, stage_growth * index.regions_done), @region_count())
    }

    index = Query { ..self, wanted: @wanted.narrowed(sought) }.add_regions(index, end)
  }

  index
}

fn Query.new_index(self, take output: Output) -> FileIndex {
  FileIndex {
    by_slot: List.filled(@wanted.slots.size, Batches { notes_left: @limit }),
    output,
    lines_left: @limit,
  }
}

fn Query.region_count(self) -> Size { @section.size.ceil_div(@sizes.region) }

fn Query.has_ended(self, index: FileIndex) -> Bool {
  index.truncated_at is not none or index.regions_done >= @region_count()
}

spec fn Query.has_reached_limit(self, index: FileIndex) -> Bool {
  index.lines_left == 0 and every note_type, slot in @wanted.slots {
    if @types[1..].has(note_type) and slot < index.by_slot.size {
      index.by_slot[slot].notes_left == 0
    }
  }
}

fn Query.types_under_limit(self, index: FileIndex) -> List<u32> {
  claim index.lines_left == 0 or result.has(@types[0])
  claim every note_type, slot in @wanted.slots {
    if @types[1..].has(note_type) and slot < index.by_slot.size {
      index.by_slot[slot].notes_left == 0 or result.has(note_type)
    }
  }

  var types = @types[1..].filter(later => index.by_slot[@wanted.slots[later]].notes_left > 0)
  if index.lines_left > 0 { types.push(@types[0]) }
  types
}

// Reads the regions that are left for no type at all, since any of them may hold a truncated note.
fn Query.find_truncated(self, next: Size, regions_done: Size) -> Size? {
  proved require next >= min(regions_done * @sizes.region, @section.size)
  claim every bytes: List<u8> {
    if succeeds
        and @section.holds(bytes)
        and first_truncated(bytes, next) == first_truncated(bytes, 0) {
      result == first_truncated(bytes, 0)
    }
  }

  nothing = Query { ..self, wanted: @wanted.narrowed([]), limit: 0 }
  start = FileIndex { ..nothing.new_index(Output.hidden()), next, regions_done }
  nothing.add_regions(start, @region_count()).truncated_at
}

// Adds the regions from the first that isn't done, up to the one before `end`.
fn Query.add_regions(self, take start: FileIndex, end: Size) -> FileIndex {
  proved require @has_covered(start)
  claim if succeeds { result.output.is_shown == start.output.is_shown }
  claim if succeeds { result.regions_done == end and @has_covered(result) }
  claim every bytes: List<u8> {
    if succeeds and @section.holds(bytes) and @is_indexed(start, bytes) and @seeks_enough(start) {
      @is_indexed(result, bytes) and @seeks_enough(result)
    }
  }

  cores.fold(
    List.filled_by(end - start.regions_done, i => start.regions_done + i),
    :in_order,
    start,
    job => @index_from_guess(job),
    (edit index, take guessed) => @add_region(edit index, guessed),
  )
}

// Whether the index has got past the regions that are done, or has met a truncated note.
spec fn Query.has_covered(self, index: FileIndex) -> Bool {
  index.truncated_at is not none
    or index.next >= min(index.regions_done * @sizes.region, @section.size)
}

// Adds the next region in order, and reads it again if its guess was wrong.
fn Query.add_region(self, edit index: FileIndex, guessed: Indexed?) {
  claim if succeeds { index.output.is_shown == old index.output.is_shown }
  claim if succeeds {
    index.regions_done == old index.regions_done + 1 and @has_covered(index)
  }

  claim every bytes: List<u8> {
    if succeeds
        and @section.holds(bytes)
        and @is_indexed(old index, bytes)
        and @seeks_enough(old index)
        and (guessed is not some(indexed) or @is_right(indexed, bytes)) {
      @is_indexed(index, bytes) and @seeks_enough(index)
    }
  }

  job = index.regions_done
  index.regions_done += 1
  if index.truncated_at is not none { return }

  // A guess only counts if it's where the regions before it left off.
  if guessed is some(indexed) and indexed.region.first == index.next {
    @accept(edit index, indexed)
  }

  (_, end) = @region_bounds(job)
  if index.truncated_at is none and index.next < end {
    var window = Window(job)
    @accept(edit index, @index_region(edit window, index.next, end))
  }
}

fn Query.region_bounds(self, job: Size) -> (Size, Size) {
  (job * @sizes.region, min((job + 1) * @sizes.region, @section.size))
}

fn Query.index_from_guess(self, job: Size) -> Indexed? {
  claim every bytes: List<u8> {
    if succeeds and @section.holds(bytes) and result is some(indexed) { @is_right(indexed, bytes) }
  }

  var window = Window(job)
  (start, end) = @region_bounds(job)
  first = try guess_first(@section, edit window, start, @sizes)
  @index_region(edit window, first, end)
}

// Indexes the notes from the one at `first` to the last that starts before `end`.
fn Query.index_region(self, edit window: Window, first: Size, end: Size) -> Indexed {
  claim if succeeds {
    result.region.first == first and (result.region.next >= end or result.region.is_truncated)
  }

  claim every bytes: List<u8> {
    if succeeds and @section.holds(bytes) { @is_right(result, bytes) }
  }

  slot = @wanted.slots[@types[0]]
  var region = Region(@wanted, first), printout = Printout { note_type: @types[0] }
  while region.next < end and not region.is_truncated {
    invariant region.first == first
      and printout.note_type == @types[0]
      and region.by_slot.size == @wanted.slots.size
    invariant every bytes: List<u8> {
      if @section.holds(bytes) {
        region.is_right(bytes, @wanted)
          and printout.in_full(bytes) == lines(bytes, @types[0], region.by_slot[slot])
      }
    }

    // Each piece's notes are listed while they're still in the window.
    listed = region.by_slot[slot].size
    spec earlier = region.by_slot[slot]
    region.add_next_piece(@section, edit window, @wanted, end, @sizes)
    prove region.by_slot[slot] == earlier + region.by_slot[slot][listed..]
    printout.add(@section, edit window, region.by_slot[slot][listed..], @sizes)
  }

  // The first type's notes are only kept if it's asked for again.
  listed = replace(edit region.by_slot[slot], [])
  if @types[1..].has(@types[0]) { region.by_slot[slot].extend(listed) }
  Indexed { region, listed, printout }
}

fn Query.accept(self, edit index: FileIndex, indexed: Indexed) {
  proved require indexed.region.first == index.next
  claim if succeeds { index.output.is_shown == old index.output.is_shown }
  claim index.regions_done == old index.regions_done
  claim if succeeds {
    index.next == indexed.region.next
      and (index.truncated_at is not none) == indexed.region.is_truncated
  }

  claim every bytes: List<u8> {
    if succeeds
        and @section.holds(bytes)
        and @is_indexed(old index, bytes)
        and @seeks_enough(old index)
        and @is_right(indexed, bytes) {
      @is_indexed(index, bytes) and @seeks_enough(index)
    }
  }

  spec left = index.lines_left
  prove every bytes: List<u8> {
    if @seeks_enough(index) and @is_right(indexed, bytes) {
      first_notes(bytes, index.next, @types[0], left)
        == indexed.listed.first_items(left) + first_notes(
          bytes,
          indexed.region.next,
          @types[0],
          left - min(indexed.listed.size, left),
        )
    }
  } by {
    split_first(bytes, index.next, indexed.region.next, @types[0], indexed.listed, left)
  }

  @print_listed(indexed, index.lines_left, edit index.output)
  index.lines_left -= min(indexed.listed.size, index.lines_left)
  add_found(edit index.by_slot, indexed.region.by_slot, @sizes)
  index.next = indexed.region.next
  index.truncated_at = if indexed.region.is_truncated { index.next } else { none }
  index.output.mark(index.next)
}

// Prints up to `limit` of a region's lines.
fn Query.print_listed(self, indexed: Indexed, limit: Size, edit output: Output) {
  claim if succeeds { output.is_shown == old output.is_shown }
  claim every bytes: List<u8> {
    if succeeds and @section.holds(bytes) and @is_right(indexed, bytes) {
      output.written
        == old output.written + lines(bytes, @types[0], indexed.listed.first_items(limit))
    }
  }

  if indexed.listed.size <= limit { return indexed.printout.print(@section, edit output) }

  var window = Window(0), printout = Printout { note_type: @types[0] }
  printout.add(@section, edit window, indexed.listed[..limit], @sizes)
  printout.print(@section, edit output)
}

fn add_found(edit by_slot: List<Batches>, found: [List<Note>], sizes: Sizes) {
  require found.size == by_slot.size
  claim by_slot.size == found.size
  claim every slot in 0..found.size { by_slot[slot].has_taken((old by_slot)[slot], found[slot]) }

  for slot, notes in found { by_slot[slot].extend(notes, sizes) }
}

// Adds as many of these notes as the limit allows.
fn Batches.extend(edit self, notes: [Note], sizes: Sizes) {
  claim @has_taken(old self, notes)

  taken = notes.first_items(@notes_left)
  for note in taken { @push(note, sizes) }
  @notes_left -= taken.size
}

spec fn Batches.has_taken(self, earlier: Batches, notes: [Note]) -> Bool {
  taken = notes.first_items(earlier.notes_left)
  notes_in(@batches) == notes_in(earlier.batches) + taken
    and @notes_left == earlier.notes_left - taken.size
}

// Prints notes that were found in some other way, which have to be in the section's order.
pub fn print_found(
  section: SectionFile,
  note_type: u32,
  notes: [Note],
  take output: Output,
  sizes: Sizes,
) -> Output {
  claim if succeeds { result.is_shown == output.is_shown }
  claim every bytes: List<u8> {
    if succeeds and section.holds(bytes) {
      result.written == output.written + lines(bytes, note_type, notes)
    }
  }

  var found = Batches { notes_left: notes.size }
  found.extend(notes, sizes)
  print_batches(section, note_type, found.batches, output, sizes)
}

fn print_batches(
  section: SectionFile,
  note_type: u32,
  batches: [PackedNotes],
  take output: Output,
  sizes: Sizes,
) -> Output {
  claim if succeeds { result.is_shown == output.is_shown }
  claim every bytes: List<u8> {
    if succeeds and section.holds(bytes) {
      result.written == output.written + lines(bytes, note_type, notes_in(batches))
    }
  }

  cores.fold(
    List.filled_by(batches.size, job => job),
    :in_order,
    output,
    job => read_back(section, job, note_type, batches[job], sizes),
    (edit printed, take printout) => printout.print(section, edit printed),
  )
}

fn read_back(
  section: SectionFile,
  job: Size,
  note_type: u32,
  batch: PackedNotes,
  sizes: Sizes,
) -> Printout {
  claim every bytes: List<u8> {
    if succeeds and section.holds(bytes) {
      result.in_full(bytes) == lines(bytes, note_type, batch.notes)
    }
  }

  var window = Window(job), printout = Printout { note_type }
  printout.add(section, edit window, batch.unpack(), sizes)
  printout
}
