// An index of a section's notes by type. It takes one pass to build, and then a lookup skips every
// note of another type.
import ./notes { Found, Note, header_at, prefetch_after, stride, walk }
import ./packed { PackedNotes }

pub type Index {
  by_type: Map<u32, PackedNotes>,  // Each list is in the section's order.
  pub readonly truncated_at: Size?,
}

const recent_size = 256

pub fn Index.new(section: [u8]) -> Index {
  // For any type, a lookup gives the walk's notes in the walk's order, and the same truncated note.
  claim every wanted: u32 { result.lookup(wanted) == walk(section, wanted) }
  claim never panics
  claim terminates

  var by_type = Map<u32, PackedNotes>(), offset: Size = 0

  // Where in the map each type was last found, by its low bits. This saves hashing most notes'
  // types.
  var recent: [Size; recent_size] = [0; recent_size]
  spec var passes = 0
  while offset < section.size {
    // This one loop keeps in step with the walks for all types at once.
    invariant every wanted: u32 {
      walk.given(section, wanted).after(passes).offset == offset
        and walk.given(section, wanted).after(passes).notes == notes_of(by_type, wanted)
    }

    header = header_at(section, offset) else return Index { by_type, truncated_at: offset }
    prefetch_after(section, offset, header.length)
    edit position = recent[header.note_type % recent_size]
    if position >= by_type.size or by_type.key_at(position) != header.note_type {
      position = by_type.position_or_insert(header.note_type, PackedNotes())
    }

    by_type.value_at(position).push(Note { offset, length: header.length })
    offset += stride(header.length)
    spec passes += 1
  }

  Index { by_type, truncated_at: none }
}

spec fn notes_of(by_type: Map<u32, PackedNotes>, wanted: u32) -> [Note] {
  if by_type.get(wanted) is some(packed) { packed.notes } else { [] }
}

pub fn Index.lookup(self, wanted: u32) -> Found {
  Found { notes: @by_type.get(wanted)?.unpack() else [], truncated_at: @truncated_at }
}

pub fn Index.lookup_first(self, wanted: u32, limit: Size) -> List<Note> {
  claim result == @lookup(wanted).notes.first_items(limit)

  @by_type.get(wanted)?.unpack(limit) else []
}

pub fn Index.has(self, note_type: u32) -> Bool { @by_type.has(note_type) }

pub data Tally { note_type: u32, count: Size }

// How many notes there are of each type that has any.
pub fn Index.tallies(self) -> List<Tally> {
  @by_type.map((note_type, notes) => Tally { note_type, count: notes.count })
}
