// A list of notes in order of type, as it's kept in a file. It's cut into pages that can each be
// checked and read by themselves, so that a search only reads a few.
//
// Every page but the last has the same size. A page is:
//
//   8 bytes   a checksum of the rest, little-endian
//   the rest  one entry or more, and then zeros
//
// An entry is three LEB128 numbers, which count from the entry before it in the page:
//
//   one more than the rise in type, so that no entry starts with a zero
//   the gap after that note's payload, or the whole offset if the type has risen
//   the length
import crc
import leb128
import ./notes { Note, header_size }

pub data Entry { offset: Size, note_type: u32, length: u32 }

pub fn Entry.note(self) -> Note { Note { offset: @offset, length: @length } }

fn Entry.end(self) -> Int { @offset + header_size + @length }

// Notes of one type are in the section's order, and don't overlap.
pub fn Entry.precedes(self, later: Entry) -> Bool {
  @note_type < later.note_type or (@note_type == later.note_type and @end() <= later.offset)
}

const checksum_size = 8
const longest_entry = 5 + 9 + 5

pub type PageSize = Int where checksum_size + longest_entry <= it <= 1 << 16

pub data Format {
  page_size: PageSize,
  section_size: Size,
  key: u64,  // Each checksum depends on this, so that a page of another list is refused.
}

// It depends on the page's number too, so that one that's in the wrong place is refused.
fn Format.checksum(self, number: Size, body: [u8]) -> u64 {
  crc.crc64(crc.crc64(@key, u64(number).le_bytes()), body)
}

// What an entry is counted from: the type and the end of the one before it in its page.
data Base { note_type: u32 = 0, end: Size = 0 }

fn Base.after(entry: Entry) -> Base { Base { note_type: entry.note_type, end: entry.end() } }

inline fn add_entry(edit body: List<u8>, base: Base, entry: Entry) {
  rise = Int(entry.note_type) - base.note_type
  leb128.put(edit body, u64(rise + 1))
  leb128.put(edit body, u64(if rise == 0 { entry.offset - base.end } else { entry.offset }))
  leb128.put(edit body, entry.length)
}

inline fn read_entry(body: [u8], edit at: Int, base: Base, section_size: Size) -> Entry? {
  rise = try read_size(body, edit at) - 1
  gap = try read_size(body, edit at)
  length = try u32.of(try read_size(body, edit at))
  offset = if rise == 0 { base.end + gap } else { gap }
  if rise < 0 or offset + header_size + length > section_size { return none }
  Entry { offset, note_type: try u32.of(base.note_type + rise), length }
}

inline fn read_size(body: [u8], edit at: Int) -> Size? { Size.of(try leb128.read(body, edit at)) }

pub spec fn are_sound(entries: [Entry], section_size: Int) -> Bool {
  (every entry in entries { entry.offset + 8 + entry.length <= section_size })
    and every i in 1..entries.size { entries[i - 1].precedes(entries[i]) }
}

// Returns none if the page is damaged.
pub fn Format.decode(self, number: Size, page: [u8]) -> List<Entry>? {
  claim if result is not none { page.le64(0) == @checksum(number, page[8..]) }

  // Even a forged page only gives notes that are inside the section, and in order.
  claim if result is some(entries) { entries.size > 0 and are_sound(entries, @section_size) }
  claim never panics

  checksum = try page.le64(0)
  body = page[checksum_size..]
  if checksum != @checksum(number, body) { return none }

  var entries = List<Entry>(), base = Base {}, at = 0
  while at < body.size and body[at] != 0 {
    invariant if entries.last() is some(last) { base == Base.after(last) }

    entry = try read_entry(body, edit at, base, @section_size)
    entries.push(entry)
    base = Base.after(entry)
  }

  if entries.is_empty() { none } else { entries }
}

// Turns entries into pages, and passes each page to `write` when it's full.
pub type Encoder { format: Format, number: Size = 0, body: List<u8> = [], base: Base = Base {} }

pub fn Encoder.new(format: Format) -> Encoder { Encoder { format } }

// Each entry has to precede the next.
pub inline fn Encoder.add<E>(edit self, entry: Entry, write: fn([u8]) fails E) {
  room = @format.page_size - checksum_size
  if @body.size + longest_entry > room {
    @body.grow_to(room, 0)
    @end_page(write)
  }

  add_entry(edit @body, @base, entry)
  @base = Base.after(entry)
}

// Call this after the last entry.
pub fn Encoder.end_page<E>(edit self, write: fn([u8]) fails E) {
  if @body.is_empty() { return }

  write(@format.checksum(@number, @body).le_bytes())
  write(@body)
  @number += 1
  @body.clear()
  @base = Base {}
}
