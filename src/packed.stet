// A list of notes that takes a third of the memory of a List<Note>.
import ./notes { Note }

// A short note that's near the one before it takes one word: the distance between their offsets,
// and then its length in the low 12 bits. Any other takes four: `escape`, its length, and the two
// halves of its offset.
pub type PackedNotes { words: List<u32>, last_offset: Size, pub readonly count: Size }

const length_limit = 1 << 12
const gap_limit = (1 << 20) - 1
const escape: u32 = 0xffff_ffff
const word_limit = 1 << 32

pub fn PackedNotes.new() -> PackedNotes { PackedNotes { words: [], last_offset: 0, count: 0 } }

pub inline fn PackedNotes.push(edit self, note: Note) {
  gap = note.offset - @last_offset
  if 0 <= gap < gap_limit and note.length < length_limit {
    @words.push(u32(gap * length_limit + note.length))
  } else {
    @words.extend([
      escape,
      note.length,
      u32(note.offset / word_limit),
      u32(note.offset % word_limit),
    ])
  }

  @last_offset = note.offset
  @count += 1
}

pub fn PackedNotes.shrink_to_fit(edit self) { @words.shrink_to_fit() }

pub fn PackedNotes.unpack(self) -> List<Note> {
  var at = 0, offset: Size = 0
  List.filled_by(@count, _ => {
    word = @words[at]
    if word != escape {
      offset += word / length_limit
      at += 1
      return Note { offset, length: word % length_limit }
    }

    offset = Int(@words[at + 2]) * word_limit + @words[at + 3]
    at += 4
    Note { offset, length: @words[at - 3] }
  })
}
