// Sorts a section's notes by type in little memory, however many notes and types there are. Each
// run of notes is sorted and written to a scratch file, and the runs are then merged.
import io
import ./page_file { Cursor, PageFile, Unusable }
import ./pages { Encoder, Entry, Format }

pub type Sorter {
  scratch: io.File,
  format: Format,
  run_size: Size,
  pending: List<Entry> = [],
  bounds: List<Size> = [0],  // Where each run starts in the file, and then where the last one ends.
  pub readonly added: ProofOnly<List<Entry>> = proof_only([]),
}

// The scratch file is in the same folder as `beside`. A run has `run_size` notes.
pub fn Sorter.new(beside: Path, format: Format, run_size: Size) -> Sorter {
  claim if succeeds { result.added == [] }

  Sorter { scratch: create_scratch(beside), format, run_size }
}

// The program may edit INDEX but not its folder, so this is a draft of INDEX that's never
// published. It loses its name at once, so that a kill doesn't leave it behind.
fn create_scratch(beside: Path) -> io.File {
  name = beside.name() else fail io.error(beside, :invalid)
  folder = match Disk.open_to_change(:path(beside)) {
    :ok(opened) => opened
    :failed(reason) => fail io.error(beside, reason)
  }

  draft = match Disk.draft(folder, name.bytes, :anything, 0o600) {
    :ok(opened) => opened
    :failed(reason) => fail io.error(beside, reason)
  }

  if Disk.unlink(draft) is :failed(reason) { fail io.error(beside, reason) }
  io.File.of(draft, beside.display())
}

// Notes have to be added in the section's order.
pub inline fn Sorter.add(edit self, entry: Entry) {
  claim @added == old @added + [entry]

  @pending.push(entry)
  @added = proof_only(@added + [entry])
  if @pending.size >= @run_size { @write_run() }
}

fn Sorter.write_run(edit self) {
  @pending.sort_by_int(entry => entry.note_type)
  var bytes = List<u8>(), encoder = Encoder(@format)
  for entry in @pending { encoder.add(entry, page => bytes.extend(page)) }
  encoder.end_page(page => bytes.extend(page))

  start = @bounds[@bounds.size - 1]
  @scratch.write_at(start, bytes)
  @bounds.push(start + bytes.size)
  @pending.clear()
}

pub type Sorted { scratch: io.File, format: Format, bounds: List<Size> }

pub fn Sorter.finish(take self) -> Sorted {
  @write_run()
  Sorted { scratch: take @scratch, format: @format, bounds: @bounds }
}

// Passes on every note in rising order of type, and each type's notes in the section's order.
pub fn Sorted.each<E>(self, f: fn(Entry) fails E) fails E | Unusable {
  // Each run's next type, and its number. Of two runs with the same type, the earlier comes first.
  var cursors = List<Cursor>(), waiting = Heap<(u32, Size)>()
  for run in 0..@bounds.size - 1 {
    pages = PageFile { file: @scratch, start: @bounds[run], end: @bounds[run + 1], format: @format }
    cursors.push(pages.seek(0))
    if cursors[run].next_type() is some(first) { waiting.push((first, run), (a, b) => a < b) }
  }

  while waiting.pop((a, b) => a < b) is some((note_type, run)) {
    edit cursor = cursors[run]
    while cursor.next_of(note_type) is some(entry) { f(entry) }
    if cursor.next_type() is some(next) { waiting.push((next, run), (a, b) => a < b) }
  }
}
