// Indexes one region of a section that's in a file, so that each core can take a region of its own.
import ./dump { SectionFile, Unreadable, Window }
import ./notes { Note, header_size, stride }

// How the work is cut up, in bytes. No answer depends on these, and tests use tiny ones.
pub data Sizes {
  region: Size = 1 << 20,   // What one job indexes.
  piece: Size = 128 << 10,  // What it reads at a time. This stays in its core's cache.
  lead_in: Size = 4 << 10,  // What it looks at to guess where its first note is.
  batch: Size = 96 << 10,   // About how much payload one job prints.
} where 0 < batch <= region, piece >= header_size

// The types that were asked for. Each has a slot, which is its position among them.
pub type Wanted {
  pub readonly slots: Map<u32, Size>,
  low_bytes: [Bool; 256],  // This rules out most other types, faster than the map does.
}

pub fn Wanted.new(types: [u32]) -> Wanted {
  var wanted = Wanted { slots: Map(), low_bytes: [false; 256] }
  for note_type in types {
    _ = wanted.slots.get_or_insert(note_type, wanted.slots.size)
    wanted.low_bytes[note_type % 256] = true
  }

  wanted
}

// The notes of the wanted types among those that start in one part of the section.
pub data Region {
  first: Size,  // The offset of the note that the region was read from.
  next: Size,   // The offset of the first note after it, or of a truncated note inside it.
  by_slot: List<List<Note>>,
}

// Indexes the notes from the one at `first` to the last that starts before `end`. It calls
// `after_piece` while the notes that it has just added are still in the window.
pub fn Region.new(
  section: SectionFile,
  edit window: Window,
  wanted: Wanted,
  first: Size,
  end: Size,
  sizes: Sizes,
  after_piece: fn(Region, edit Window) fails Unreadable,
) -> Region {
  var region = Region { first, next: first, by_slot: List.filled(wanted.slots.size, []) }
  while region.next < end {
    // No header that starts at `end` or later fits in the piece.
    start = region.next
    piece_end = min(start + sizes.piece, min(end + header_size - 1, section.size))
    window.load(section, start, piece_end)
    region.add_piece(window.bytes(start, piece_end), section.size, wanted)
    if region.next == start { break }
    after_piece(region, edit window)
  }

  region
}

// Adds the notes whose headers are in this piece, which starts at `next`, up to a truncated one.
fn Region.add_piece(edit self, piece: [u8], section_size: Size, wanted: Wanted) {
  start = @next
  var candidates: Candidates = [0; candidate_limit], at: Size = 0
  loop {
    (count, stop) = find_candidates(piece, at, section_size - start, wanted, edit candidates)
    for found in candidates[..count] {
      slot = wanted.slots.get(piece.load_le32(found)) else continue
      @by_slot[slot].push(Note { offset: start + found, length: piece.load_le32(found + 4) })
    }

    at = stop
    if count < candidate_limit { break }
  }

  @next = start + at
}

const candidate_limit = 256

type Candidates = [Size; candidate_limit]

// Steps through the notes, and lists those whose type may be wanted until the list is full. Returns
// how many it listed, and where it stopped. `room` is how much of the section is left at the
// piece's start. No branch here depends on a type, as the processor couldn't predict it.
fn find_candidates(
  piece: [u8],
  from: Size,
  room: Size,
  wanted: Wanted,
  edit candidates: Candidates,
) -> (Size, Size) {
  var count: Size = 0, at = from
  while at <= piece.size - header_size and count < candidate_limit {
    for line in 12..15 { piece.prefetch(at + line * 64) }
    length = piece.load_le32(at + 4)
    if length > room - header_size - at { break }

    candidates[count] = at
    count += Int(wanted.low_bytes[piece[at]])
    at += stride(length)
  }

  (count, at)
}

// Only the notes before a region can say where its first note is. But bytes that aren't a header
// seldom lead to one short note after another, and when they do, they've usually joined the real
// notes. So this follows the first such run that crosses the lead-in. Callers have to check it.
pub fn guess_first(section: SectionFile, edit window: Window, start: Size, sizes: Sizes) -> Size? {
  if start == 0 { return 0 }
  if start + header_size > section.size { return none }

  from = max(start - sizes.lead_in, 0)
  window.load(section, from, start + header_size)
  bytes = window.bytes(from, start + header_size)
  for candidate in 0..start - from by 4 {
    var at = candidate
    while at < start - from and is_likely_header(bytes.load_le64(at), sizes) {
      at += stride(bytes.load_le32(at + 4))
    }

    if at >= start - from { return from + at }
  }

  none
}

// Eight zeros are a note too, but they're far more often part of a payload.
fn is_likely_header(header: u64, sizes: Sizes) -> Bool {
  header != 0 and Int(header >> 32) <= sizes.lead_in
}
