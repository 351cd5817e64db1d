// Reads the notes section out of a dump.
import io

// Where the section is in a dump. With no length, it runs to the dump's end.
pub data Extent { offset: Size, length: Size? }

pub type Unreadable = io(io.Error) | too_short(name: Text, size: Size)

pub Unreadable is Shown {
  fn text(self) -> LogLine {
    match self {
      :io(e) => "{e}"
      :too_short(name, size) => "{name}: the section doesn't fit in this {size}-byte dump"
    }
  }
}

pub fn read_section(path: Path, extent: Extent) -> List<u8> {
  read_extent(io.open(path), extent) catch io.Error(e) { fail Unreadable.io(e) }
}

fn read_extent(file: io.File, extent: Extent) -> List<u8> {
  if extent == Extent { offset: 0, length: none } { return file.read_all() }

  // A pipe has no size, and would pass for an empty dump.
  if file.stat().kind is not :file { fail file.error(:not_file) }

  size = file.size()
  too_short = Unreadable.too_short(file.name, size)
  if extent.offset > size { fail too_short }
  room = size - extent.offset
  length = extent.length else room
  if length > room { fail too_short }
  file.read_exact(extent.offset, length) else fail file.error(:changed)
}
