// Indexes one region of a section that's in a file, so that each core can take a region of its own.
import ./dump { SectionFile, Window }
import ./notes { Note, first_truncated, header_size, is_whole, notes_of_type, stride }

part regions_proof

// How the work is cut up, in bytes. No answer depends on these, and tests use tiny ones.
pub data Sizes {
  region: Size = 1 << 20,   // What one job indexes.
  piece: Size = 128 << 10,  // What it reads at a time. This stays in its core's cache.
  lead_in: Size = 4 << 10,  // What it looks at to guess where its first note is.
  batch: Size = 96 << 10,   // About how much payload one job prints.
  // How many notes, not bytes, are taken from a saved index at a time.
  saved_notes: Size = 1 << 18,
  // How many regions a lookup with a limit indexes before it first asks whether it has enough.
  first_stage: Size = 8,
} where 0 < batch <= region, piece >= header_size, saved_notes > 0, first_stage > 0

// The types that were asked for. Each has a slot, which is its position among them.
pub type Wanted {
  pub readonly slots: Map<u32, Size>,
  low_bytes: [Bool; 256],  // This rules out most other types, faster than the map does.
}
  claim every _, slot in @slots { slot < @slots.size }
  // No two types share a slot.
  claim every a: u32, b: u32 {
    if @slots.has(a) and @slots.get(a) == @slots.get(b) { a == b }
  }

pub fn Wanted.new(types: [u32]) -> Wanted {
  claim every note_type in types { result.slots.has(note_type) and result.seeks(note_type) }

  var wanted = Wanted { slots: Map(), low_bytes: [false; 256] }
  for note_type in types {
    _ = wanted.slots.get_or_insert(note_type, wanted.slots.size)
    wanted.low_bytes[note_type % 256] = true
  }

  wanted
}

// Keeps every slot, but may leave it empty unless its type is one of these.
pub fn Wanted.narrowed(self, types: [u32]) -> Wanted {
  claim identical(result.slots, @slots)
  claim every note_type in types { result.seeks(note_type) }

  var low_bytes = [false; 256]
  for note_type in types { low_bytes[note_type % 256] = true }
  Wanted { slots: @slots, low_bytes }
}

// Whether this type's slot gets its notes, if it has one.
pub spec fn Wanted.seeks(self, note_type: u32) -> Bool { @low_bytes[note_type % 256] }

// The notes of the wanted types among those that start in one part of the section.
pub data Region {
  first: Size,  // The offset of the note that the region was read from.
  next: Size,   // The offset of the first note after it, or of a truncated note inside it.
  is_truncated: Bool = false,
  by_slot: List<List<Note>>,
}

// Whether walks from `first` and from `next` stop at the same truncated note, which is the one at
// `next` if the region is truncated.
pub spec fn Region.ends_right(self, bytes: [u8]) -> Bool {
  first_truncated(bytes, @first) == first_truncated(bytes, @next)
    and (not @is_truncated or first_truncated(bytes, @next) == @next)
}

// Whether these are the notes of one type that a walk finds between `first` and `next`.
pub spec fn are_between(bytes: [u8], first: Int, next: Int, note_type: u32, found: [Note]) -> Bool {
  notes_of_type(bytes, first, note_type) == found + notes_of_type(bytes, next, note_type)
}

pub spec fn Region.is_right(self, bytes: [u8], wanted: Wanted) -> Bool {
  @ends_right(bytes)
    and @by_slot.size == wanted.slots.size
    and every note_type, slot in wanted.slots {
      if wanted.seeks(note_type) { are_between(bytes, @first, @next, note_type, @by_slot[slot]) }
    }
}

// An empty region, at a note or at a guess of where one is.
pub fn Region.new(wanted: Wanted, first: Size) -> Region {
  claim every bytes: List<u8> { result.is_right(bytes, wanted) }

  Region { first, next: first, by_slot: List.filled(wanted.slots.size, []) }
}

// Reads one more piece into the window, and adds those of its notes that start before `end`.
pub fn Region.add_next_piece(
  edit self,
  section: SectionFile,
  edit window: Window,
  wanted: Wanted,
  end: Size,
  sizes: Sizes,
) {
  require @next < end <= section.size, not @is_truncated
  claim @first == old @first and @extends(old self)
  claim if succeeds { @next > old @next or @is_truncated }
  claim every bytes: List<u8> {
    if succeeds and section.holds(bytes) and (old self).is_right(bytes, wanted) {
      @is_right(bytes, wanted) and window.is_part_of(bytes)
    }
  }

  // No header that starts at `end` or later fits in the piece.
  start = @next
  piece_end = min(start + sizes.piece, min(end + header_size - 1, section.size))
  window.load(section, start, piece_end)
  @add_piece(window.bytes(start, piece_end), section.size, wanted)
  @is_truncated = @next == start
}

// Whether each list starts with all that it had before.
pub spec fn Region.extends(self, earlier: Region) -> Bool {
  @by_slot.size == earlier.by_slot.size
    and every slot in 0..@by_slot.size { earlier.by_slot[slot].is_prefix_of(@by_slot[slot]) }
}

// Adds the notes whose headers are in this piece, which starts at `next`, up to a truncated one.
fn Region.add_piece(edit self, piece: [u8], section_size: Size, wanted: Wanted) {
  proved require not @is_truncated
  claim @first == old @first and @next >= old @next and @extends(old self)
  claim every bytes: List<u8> {
    if bytes.size == section_size
        and appears_at(bytes, piece, old @next)
        and (old self).is_right(bytes, wanted) {
      @is_right(bytes, wanted)
        and (@next + header_size > old @next + piece.size or not is_whole(bytes, @next))
    }
  }

  start = @next
  var candidates: Candidates = [0; candidate_limit], at: Size = 0
  loop {
    invariant @first == old @first
      and @next == start + at
      and @extends(old self)
      and not @is_truncated
    invariant every bytes: List<u8> {
      if bytes.size == section_size
          and appears_at(bytes, piece, start)
          and (old self).is_right(bytes, wanted) {
        @is_right(bytes, wanted)
      }
    }

    (count, stop) = find_candidates(piece, at, section_size - start, wanted, edit candidates)
    add_candidates(edit @by_slot, piece, start, candidates[..count], wanted)
    at = stop
    @next = start + at
    if count < candidate_limit { break }
  }
}

inline fn add_candidates(
  edit by_slot: List<List<Note>>,
  piece: [u8],
  start: Size,
  candidates: [Size],
  wanted: Wanted,
) {
  claim by_slot.size == old by_slot.size
  claim every slot in 0..by_slot.size { (old by_slot)[slot].is_prefix_of(by_slot[slot]) }
  claim every note_type, slot in wanted.slots {
    if slot < by_slot.size {
      by_slot[slot] == (old by_slot)[slot] + notes_at(piece, start, candidates, note_type)
    }
  }

  for i, found in candidates {
    invariant every note_type, slot in wanted.slots {
      if slot < by_slot.size {
        by_slot[slot] == (old by_slot)[slot] + notes_at(piece, start, candidates[..i], note_type)
      }
    }

    slot = wanted.slots.get(piece.load_le32(found)) else continue
    by_slot[slot].push(Note { offset: start + found, length: piece.load_le32(found + 4) })
  }
}

const candidate_limit = 256

type Candidates = [Size; candidate_limit]

// Steps through the notes, and lists those whose type may be wanted until the list is full. Returns
// how many it listed, and where it stopped. `room` is how much of the section is left at the
// piece's start. No branch here depends on a type, as the processor couldn't predict it.
fn find_candidates(
  piece: [u8],
  from: Size,
  room: Size,
  wanted: Wanted,
  edit candidates: Candidates,
) -> (Size, Size) {
  claim result.0 <= candidate_limit and result.1 >= from
  claim every bytes: List<u8> {
    start = bytes.size - room
    if appears_at(bytes, piece, start) {
      has_crossed(bytes, piece, start, from, result.1, wanted, candidates[..result.0])
        and (result.0 == candidate_limit
          or result.1 + header_size > piece.size
          or not is_whole(bytes, start + result.1))
    }
  }

  var count: Size = 0, at = from
  while at <= piece.size - header_size and count < candidate_limit {
    invariant every bytes: List<u8> {
      start = bytes.size - room
      if appears_at(bytes, piece, start) {
        has_crossed(bytes, piece, start, from, at, wanted, candidates[..count])
      }
    }

    for line in 12..15 { piece.prefetch(at + line * 64) }
    length = piece.load_le32(at + 4)
    if length > room - header_size - at { break }

    spec listed = candidates[..count]
    spec here = at
    candidates[count] = at
    count += Int(wanted.low_bytes[piece[at]])
    at += stride(length)
    prove every bytes: List<u8> {
      start = bytes.size - room
      if appears_at(bytes, piece, start) {
        has_crossed(bytes, piece, start, from, at, wanted, candidates[..count])
      }
    } by {
      cross_note(bytes, piece, bytes.size - room, from, here, wanted, listed)
    }
  }

  (count, at)
}

// Only the notes before a region can say where its first note is. But bytes that aren't a header
// seldom lead to one short note after another, and when they do, they've usually joined the real
// notes. So this follows the first such run that crosses the lead-in. Callers have to check it.
pub fn guess_first(section: SectionFile, edit window: Window, start: Size, sizes: Sizes) -> Size? {
  if start == 0 { return 0 }
  if start + header_size > section.size { return none }

  from = max(start - sizes.lead_in, 0)
  window.load(section, from, start + header_size)
  bytes = window.bytes(from, start + header_size)
  for candidate in 0..start - from by 4 {
    var at = candidate
    while at < start - from and is_likely_header(bytes.load_le64(at), sizes) {
      at += stride(bytes.load_le32(at + 4))
    }

    if at >= start - from { return from + at }
  }

  none
}

// Eight zeros are a note too, but they're far more often part of a payload.
fn is_likely_header(header: u64, sizes: Sizes) -> Bool {
  header != 0 and Int(header >> 32) <= sizes.lead_in
}
