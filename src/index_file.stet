// The file that `notes index` saves. It's:
//
//   8 bytes   `magic`, whose last byte is the format's version
//   8 bytes   the size of the whole file, little-endian
//   8 bytes   a checksum of the label, little-endian
//   the label, in Stet's binary format
//   the pages, which list every whole note in rising order of type
import bytes { Bytes }
import crc
import file_changes { Writer }
import io
import ./dump { Stamp }
import ./page_file { PageFile, Unusable }
import ./pages { Encoder, Format, PageSize }
import ./sorter { Sorted }

const magic = "notesix1"
const size_at = 8
const checksum_at = 16
const label_at = 24
const longest_header = 512

// What was indexed, and how that ended.
pub data Label {
  dump: Stamp,
  offset: Size,  // Where the section starts in the dump.
  size: Size,
  truncated_at: Size?,
  page_size: PageSize,
} where offset + size <= dump.size

Label is Bytes { is_saved = true }

// The pages' checksums depend on the label's, which ties them to one version of one dump.
fn Label.format(self, checksum: u64) -> Format {
  Format { page_size: @page_size, section_size: @size, key: checksum }
}

pub fn write(edit out: Writer, label: Label, notes: Sorted) {
  encoded = bytes.encode(label)
  checksum = crc.crc64(0, encoded)
  out.add(concat([magic, u64(0).le_bytes(), checksum.le_bytes(), encoded]))

  var encoder = Encoder(label.format(checksum))
  notes.each(entry => encoder.add(entry, page => out.add(page)))
  encoder.end_page(page => out.add(page))
  out.rewrite(size_at, u64(out.position()).le_bytes())
}

pub type IndexFile { file: io.File, pub readonly label: Label, start: Size, end: Size, key: u64 }

// Checks the header and the file's size. Each page is checked when it's read.
pub fn open(path: Path) -> IndexFile {
  read_header(io.open(path)) catch io.Error(e) { fail Unusable.io(e) }
}

fn read_header(take file: io.File) -> IndexFile {
  // Reading a pipe could wait forever.
  stat = file.stat()
  if stat.kind is not :file { fail Unusable.not_an_index }

  header = file.read_exact(0, min(stat.size, longest_header)) else fail Unusable.cut_short
  if not magic.bytes.starts_with(header.first_items(magic.size)) { fail Unusable.not_an_index }

  size = header.le64(size_at) else fail Unusable.cut_short
  if u64(stat.size) < size { fail Unusable.cut_short }
  if u64(stat.size) > size { fail Unusable.damaged }

  var start = label_at
  label = bytes.try_decode_at<Label>(header, edit start) else fail Unusable.damaged
  key = crc.crc64(0, header[label_at..start])
  if header.le64(checksum_at) != key { fail Unusable.damaged }
  IndexFile { file, label, start, end: stat.size, key }
}

pub fn IndexFile.pages(self) -> PageFile {
  PageFile { file: @file, start: @start, end: @end, format: @label.format(@key) }
}
