// Reads the notes section out of a dump.
import cores
import file_details { metadata_of }
import io
import system { FileTime }
import unix { Metadata, Process }

// Where the section is in a dump. With no length, it runs to the dump's end.
pub data Extent { offset: Size, length: Size? }

pub type Unreadable = io(io.Error) | too_short(name: Text, size: Size)

pub Unreadable is Shown {
  fn text(self) -> LogLine {
    match self {
      :io(e) => "{e}"
      :too_short(name, size) => "{name}: the section doesn't fit in this {size}-byte dump"
    }
  }
}

// Which file a dump is, and all that shows whether it has changed.
pub data Stamp { device: Int, inode: Int, size: Size, modified: FileTime, changed: FileTime }

fn Stamp.of(stat: Metadata) -> Stamp {
  Stamp {
    device: stat.device,
    inode: stat.inode,
    size: stat.size,
    modified: stat.modified,
    changed: stat.changed,
  }
}

// How much of a section a core reads at a time. Only a larger section is worth starting cores for.
const usual_piece_size = 4 << 20

pub fn read_section(path: Path, extent: Extent) -> List<u8> {
  read_extent(io.open(path), extent, usual_piece_size) catch io.Error(e) { fail Unreadable.io(e) }
}

fn read_extent(file: io.File, extent: Extent, piece_size: Size) -> List<u8> {
  stat = metadata_of(file)
  if not extent.is_whole() {
    size = section_size(file, stat, extent)
    part = read_in_pieces(file, extent.offset, size, piece_size) else fail file.error(:changed)

    // A dump that was only added to reads the same again.
    if was_touched(file, stat) and not still_has(file, extent.offset, part, piece_size) {
      fail file.error(:changed)
    }

    return part
  }

  if stat.kind is :file and stat.size > piece_size {
    section = read_in_pieces(file, 0, stat.size, piece_size)
    if take section is some(bytes) and not was_touched(file, stat) { return bytes }
  }

  read_until_steady(file, piece_size)
}

const most_readings = 3

// Reads the whole of a pipe, or of a dump that may be changing. `read_all` isn't enough by itself,
// as it misses a change that keeps the size and the time of modification.
fn read_until_steady(file: io.File, piece_size: Size) -> List<u8> {
  for _ in 0..most_readings {
    stat = metadata_of(file)
    bytes = file.read_all()
    if stat.kind is not :file or not was_touched(file, stat) { return bytes }
    if bytes.size >= stat.size and still_has(file, 0, bytes, piece_size) { return bytes }
  }

  fail file.error(:changed)
}

// Whether anything may have been written since. A writer can put the time of modification back, as
// `cp -p` does, but not the time of change. That one also moves for a rename or a chmod.
fn was_touched(file: io.File, earlier: Metadata) -> Bool {
  now = metadata_of(file)
  (now.size, now.modified, now.changed) != (earlier.size, earlier.modified, earlier.changed)
}

// Compares a piece at a time, so that a large section isn't held twice.
fn still_has(file: io.File, offset: Size, bytes: [u8], piece_size: Size) -> Bool {
  for at in 0..bytes.size by piece_size {
    piece = bytes[at..min(at + piece_size, bytes.size)]
    if file.read_exact(offset + at, piece.size) is not some(now) or now != piece { return false }
  }

  true
}

fn Extent.is_whole(self) -> Bool { @offset == 0 and @length is none }

fn section_size(file: io.File, stat: Metadata, extent: Extent) -> Size {
  // A pipe has no size, and would pass for an empty dump.
  if stat.kind is not :file { fail file.error(:not_file) }

  too_short = Unreadable.too_short(file.name, stat.size)
  if extent.offset > stat.size { fail too_short }
  room = stat.size - extent.offset
  length = extent.length else room
  if length > room { fail too_short }
  length
}

const pieces_at_once = 8

// Reads on all cores, and returns none if the file ends first. Cores that read files can't share a
// list, so each reads pieces of its own, and a second loop copies those into place.
fn read_in_pieces(file: io.File, offset: Size, size: Size, piece_size: Size) -> List<u8>? {
  if size <= piece_size { return file.read_exact(offset, size) }

  var bytes = List.filled(size, u8(0))
  for start in 0..size by pieces_at_once * piece_size {
    edit batch = bytes[start..min(start + pieces_at_once * piece_size, size)]
    end = start + batch.size
    starts = List.filled_by(batch.size.ceil_div(piece_size), i => start + i * piece_size)
    pieces = cores.map(starts, at => file.read_exact(offset + at, min(piece_size, end - at)))
    if pieces.any(piece => piece is none) { return none }

    batch.parallel_chunks(piece_size, (at, edit place) => {
      if pieces[at / piece_size] is some(piece) { place.copy_from(piece) }
    })
  }

  bytes
}

// A section that's left in its file, and read as it's needed.
pub type SectionFile {
  // Cores that read through one handle slow each other down, so the file is opened several times.
  handles: List<io.File>,
  stat: Metadata,
  pub readonly offset: Size,
  pub readonly size: Size,
} where handles.size > 0

// Each core needs file descriptors of its own too, so this takes few if there are few to be had.
pub fn affordable_handles() -> Int {
  :ok(limit, _) = Process.resource_limit(:files) else return 1
  if limit >= 256 { 16 } else { 1 }
}

// Either kind keeps its dump open, since the dump's name may come to mean another file.
pub type Section = in_memory(bytes: List<u8>, dump: io.File) | in_file(SectionFile)

pub spec fn Section.holds(self, bytes: [u8]) -> Bool {
  match self {
    :in_memory(section, _) => section == bytes
    :in_file(section) => section.holds(bytes)
  }
}

// If the section was to run to the dump's end, and the dump is now larger than what was read, this
// is how much of the dump that was.
pub fn Section.outgrown_size(self, extent: Extent) -> Size? {
  if extent.length is not none { return none }

  (now, size) = match self {
    :in_memory(bytes, file) => (metadata_of(file), bytes.size)
    :in_file(section) => (metadata_of(section.handles[0]), section.size)
  } catch e {
    fail Unreadable.io(e)
  }

  end = extent.offset + size
  if now.kind is :file and now.size > end { end } else { none }
}

// Reads the section into memory, however large it is.
pub fn load_section(path: Path, extent: Extent) -> Section {
  load_extent(io.open(path), extent) catch io.Error(e) { fail Unreadable.io(e) }
}

fn load_extent(take file: io.File, extent: Extent) -> Section {
  :in_memory(read_extent(file, extent, usual_piece_size), file)
}

// Leaves the section in its file, unless it's small or comes through a pipe.
pub fn open_section(
  path: Path,
  extent: Extent,
  handle_count: Int,
  small_size: Size = usual_piece_size,
) -> Section {
  open_extent(path, extent, handle_count, small_size) catch io.Error(e) { fail Unreadable.io(e) }
}

fn open_extent(path: Path, extent: Extent, handle_count: Int, small_size: Size) -> Section {
  file = io.open(path)
  stat = metadata_of(file)
  size = if stat.kind is :file { section_size(file, stat, extent) } else { 0 }
  if size <= small_size { return load_extent(file, extent) }
  :in_file(SectionFile {
    handles: reopen(path, file, stat, handle_count),
    stat,
    offset: extent.offset,
    size,
  })
}

// Leaves the section in its file, however small it is, and so refuses a pipe.
pub fn open_section_file(path: Path, extent: Extent, handle_count: Int) -> SectionFile {
  claim if succeeds {
    result.offset == extent.offset
      and result.size == (extent.length else result.stamp().size - extent.offset)
  }

  {
    file = io.open(path)
    stat = metadata_of(file)
    size = section_size(file, stat, extent)
    SectionFile {
      handles: reopen(path, file, stat, handle_count),
      stat,
      offset: extent.offset,
      size,
    }
  } catch io.Error(e) {
    fail Unreadable.io(e)
  }
}

fn reopen(path: Path, take file: io.File, stat: Metadata, handle_count: Int) -> List<io.File> {
  var handles: List<io.File> = [file]
  for _ in 1..handle_count {
    // One handle is enough to get the answer.
    another = io.open(path) catch _ { break }
    if not metadata_of(another).is_same_file(stat) { break }
    handles.push(another)
  }

  handles
}

// Whether every read so far, as far as it was inside the section, has agreed with these bytes. A
// proof can't know that a file stays as it is, so this is the condition of each claim about what
// was read.
pub spec fn SectionFile.holds(self, bytes: [u8]) -> Bool {
  bytes.size == @size
    and every Disk.read_at(_, at, into) returned answer {
      if answer is :ok(count) {
        every i in 0..min(count, into.size) {
          if 0 <= at + i - @offset < bytes.size { into[i] == bytes[at + i - @offset] }
        }
      }
    }
}

// Fills `into` from this offset in the section. Jobs that run at once should pass numbers that are
// near each other, and not the same.
pub fn SectionFile.read(self, job: Size, at: Size, edit into: [u8]) {
  require at + into.size <= @size
  claim before Disk.read_at(_, from, buffer) {
    @offset <= from and from + buffer.size <= @offset + @size
  }

  claim every bytes: List<u8> {
    if succeeds and @holds(bytes) { appears_at(bytes, into, at) }
  }

  file = @handles[job % @handles.size]
  var filled: Size = 0
  while filled < into.size {
    // This blocks its core, and so costs less than file.read_at, which lets other tasks run.
    match Disk.read_at(file.handle, @offset + at + filled, edit into[filled..]) {
      :ok(0) => fail @changed()
      :ok(count) => filled += count
      :failed(reason) => fail Unreadable.io(file.error(reason))
    }
  }
}

// Whether only reading the section again can tell if it has changed. A dump that has grown may have
// been added to, and one with the same size and time may just have been renamed. Either may have
// been overwritten. This fails if the dump was plainly written to and hasn't grown.
pub fn SectionFile.may_have_changed(self) -> Bool {
  now = metadata_of(@handles[0]) catch e { fail Unreadable.io(e) }
  if now.size > @stat.size { return true }
  if (now.size, now.modified) != (@stat.size, @stat.modified) { fail @changed() }
  now.changed != @stat.changed
}

// The dump as it was when it was opened.
pub fn SectionFile.stamp(self) -> Stamp { Stamp.of(@stat) }

// Fails if the dump's size or either of its times has moved since it was opened.
pub fn SectionFile.check_untouched(self) {
  touched = was_touched(@handles[0], @stat) catch e { fail Unreadable.io(e) }
  if touched { fail @changed() }
}

pub fn SectionFile.changed(self) -> Unreadable { :io(@handles[0].error(:changed)) }

// The part of a section that one job read last.
pub type Window { job: Size, buffer: List<u8>, start: Size, end: Size }

pub spec fn Window.is_part_of(self, bytes: [u8]) -> Bool {
  0 <= @end - @start <= @buffer.size and appears_at(bytes, @buffer[..@end - @start], @start)
}

pub fn Window.new(job: Size) -> Window {
  claim every bytes: List<u8> { result.is_part_of(bytes) }

  Window { job, buffer: [], start: 0, end: 0 }
}

pub fn Window.has(self, start: Size, end: Size) -> Bool { @start <= start and end <= @end }

pub fn Window.load(edit self, section: SectionFile, start: Size, end: Size) {
  claim if succeeds { @has(start, end) }
  claim every bytes: List<u8> {
    if succeeds and section.holds(bytes) { @is_part_of(bytes) }
  }

  @buffer.grow_to(end - start, 0)
  (@start, @end) = (start, start)
  section.read(@job, start, edit @buffer[..end - start])
  @end = end
}

pub fn Window.bytes(self, start: Size, end: Size) -> [u8] {
  require @has(start, end)
  claim result.size == end - start
  claim every bytes: List<u8> {
    if @is_part_of(bytes) { appears_at(bytes, result, start) }
  }

  @buffer[start - @start..end - @start]
}
