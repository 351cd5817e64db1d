fn pack(notes: [Note]) -> PackedNotes {
  var packed = PackedNotes()
  for note in notes { packed.push(note) }
  packed
}

test "any notes come back as they went in" (notes: List<Note>) {
  expect pack(notes).unpack() == notes
  expect pack(notes).count == notes.size
}

test "so do notes on each side of what fits in one word" {
  start = each(0, 0xffff_fffc, 1 << 55)
  gap = each(8, 0xf_fffe, 0xf_ffff, 0x10_0000)
  length: u32 = each(0, 0xfff, 0x1000, 0xffff_ffff)
  notes = List.filled_by(3, i => Note {
    offset: start + i * gap,
    length: if i == 1 { length } else { 5 },
  })

  expect pack(notes).unpack() == notes
}

test "short notes that are near each other take a word each" {
  expect pack([Note { offset: 0, length: 256 }, Note { offset: 500_000, length: 0 }]).words.size
    == 2
}
