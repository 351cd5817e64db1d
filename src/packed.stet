// A list of notes that takes a third of the memory of a List<Note>.
import ./notes { Note, no_limit }

// A short note that's near the one before it takes one word: the distance between their offsets,
// and then its length in the low 12 bits. Any other takes four: `escape`, its length, and the two
// halves of its offset.
pub type PackedNotes {
  words: List<u32>,
  last_offset: Size,
  pub readonly count: Size,
  pub readonly notes: ProofOnly<List<Note>>,  // Those that were pushed.
  // Where each one's words start, and then where the last one's end.
  starts: ProofOnly<List<Size>>,
}
  claim @count == @notes.size and @count <= @words.size
  claim @starts.size == @count + 1 and @starts[0] == 0 and @starts[@count] == @words.size
  claim @last_offset == offset_before(@notes, @count)
  claim every i in 0..@count {
    stands_for(@words, @starts[i], @starts[i + 1], offset_before(@notes, i), @notes[i])
  }

spec fn offset_before(notes: [Note], i: Int) -> Int {
  if 0 < i <= notes.size { notes[i - 1].offset } else { 0 }
}

// Whether the words from `start` to `end` stand for this note, after one at the offset `before`.
spec fn stands_for(words: [u32], start: Int, end: Int, before: Int, note: Note) -> Bool {
  if not (0 <= start < end <= words.size) { return false }
  if words[start] != escape {
    return end == start + 1
      and note.offset == before + words[start] / length_limit
      and note.length == words[start] % length_limit
  }

  end == start + 4
    and note.length == words[start + 1]
    and note.offset == words[start + 2] * word_limit + words[start + 3]
}

const length_limit = 1 << 12
const gap_limit = (1 << 20) - 1
const escape: u32 = 0xffff_ffff
const word_limit = 1 << 32

pub fn PackedNotes.new() -> PackedNotes {
  claim result.notes == []

  PackedNotes {
    words: [],
    last_offset: 0,
    count: 0,
    notes: proof_only([]),
    starts: proof_only([0]),
  }
}

pub inline fn PackedNotes.push(edit self, note: Note) {
  claim @notes == old @notes + [note]
  claim never panics

  gap = note.offset - @last_offset
  if 0 <= gap < gap_limit and note.length < length_limit {
    @words.push(u32(gap * length_limit + note.length))
  } else {
    @words.extend([
      escape,
      note.length,
      u32(note.offset / word_limit),
      u32(note.offset % word_limit),
    ])
  }

  @last_offset = note.offset
  @count += 1
  @notes = proof_only(@notes + [note])
  @starts = proof_only(@starts + [@words.size])
}

pub fn PackedNotes.shrink_to_fit(edit self) {
  claim @notes == old @notes

  @words.shrink_to_fit()
}

pub fn PackedNotes.unpack(self, limit: Size = no_limit) -> List<Note> {
  claim result == @notes.first_items(limit)
  claim never panics

  var at = 0, offset: Size = 0
  List.filled_by(min(@count, limit), i => {
    invariant at == @starts[i] and offset == offset_before(@notes, i)

    word = @words[at]
    if word != escape {
      offset += word / length_limit
      at += 1
      return Note { offset, length: word % length_limit }
    }

    offset = Int(@words[at + 2]) * word_limit + @words[at + 3]
    at += 4
    Note { offset, length: @words[at - 3] }
  })
}
