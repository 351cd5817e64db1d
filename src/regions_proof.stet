// What the proof of the search for candidates needs. None of it is compiled.
part of regions

// The notes of one type among those at these places in a piece that begins at `start`.
spec fn notes_at(piece: [u8], start: Int, places: [Size], note_type: u32) -> [Note] {
  at = places.last() else return []
  notes_at(piece, start, places[..places.size - 1], note_type)
    + note_at(piece, start, at, note_type)
}

spec fn note_at(piece: [u8], start: Int, at: Int, note_type: u32) -> [Note] {
  if piece.le32(at) != note_type or not (0 <= start + at <= 1 << 56) { return [] }
  [Note { offset: start + at, length: piece.le32(at + 4) else 0 }]
}

// Whether a walk gets from one place in a piece to another, and finds its wanted notes among those
// that are listed.
spec fn has_crossed(
  bytes: [u8],
  piece: [u8],
  start: Int,
  from: Int,
  to: Int,
  wanted: Wanted,
  listed: [Size],
) -> Bool {
  first_truncated(bytes, start + from) == first_truncated(bytes, start + to)
    and every note_type, _ in wanted.slots {
      if wanted.seeks(note_type) {
        are_between(
          bytes,
          start + from,
          start + to,
          note_type,
          notes_at(piece, start, listed, note_type),
        )
      }
    }
}

// A note that isn't listed isn't wanted, since a type's first byte is its low one.
proof fn cross_note(
  bytes: [u8],
  piece: [u8],
  start: Int,
  from: Int,
  at: Size,
  wanted: Wanted,
  listed: [Size],
) {
  require appears_at(bytes, piece, start), at + 8 <= piece.size
  require start + at + 8 + piece.load_le32(at + 4) <= bytes.size
  require has_crossed(bytes, piece, start, from, at, wanted, listed)
  claim has_crossed(
    bytes,
    piece,
    start,
    from,
    at + stride(piece.load_le32(at + 4)),
    wanted,
    if wanted.low_bytes[piece[at]] { listed + [at] } else { listed },
  )
}
