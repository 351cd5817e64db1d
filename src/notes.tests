import ./fixtures { Kind, Plan, header, note }

test "the format, worked by hand" {
  section: List<u8> = [
    7, 1, 0, 0, 1, 0, 0, 0, 'a', 0, 0, 0,
    9, 0, 0, 0, 0, 0, 0, 0,
    7, 1, 0, 0, 4, 0, 0, 0, 'w', 'x', 'y', 'z',
  ]

  found = walk(section, 0x107)
  expect found.notes == [Note { offset: 0, length: 1 }, Note { offset: 20, length: 4 }]
  expect found.truncated_at is none
  expect found.notes[0].payload(section) == "a".bytes
  expect found.notes[1].payload(section) == "wxyz".bytes
  expect walk(section, 9).notes == [Note { offset: 12, length: 0 }]
  expect walk(section, 7).notes.is_empty()
}

test "an empty section has no notes, and isn't truncated" {
  expect walk([], 0) == Found { notes: [], truncated_at: none }
}

test "the walk stops at a length that runs past the end, whatever that note's type is" {
  // Nine bytes follow the bad header. The last two lengths would wrap around in 32 bits.
  length: u32 = each(10, 0x8000_0000, 0xffff_fff8, 0xffff_ffff)
  section = note(1, "a") + header(each(1, 2), length) + note(1, "") + [0]
  expect walk(section, 1) == Found { notes: [Note { offset: 0, length: 1 }], truncated_at: 12 }
}

test "a header that's cut short is truncated" {
  section = note(1, "") + note(1, "")
  expect walk(section[..each(9..16)], 1)
    == Found { notes: [Note { offset: 0, length: 0 }], truncated_at: 8 }
}

test "a last note that lacks only its padding is whole" {
  section = note(1, "a")
  expect walk(section[..each(9..12)], 1)
    == Found { notes: [Note { offset: 0, length: 1 }], truncated_at: none }
}

test "a payload that looks like a note isn't one" {
  expect walk(note(2, note(1, "a")), 1).notes.is_empty()
}

test "the walk finds what was written" (plan: Plan, wanted: Kind) {
  expect walk(plan.section(), wanted.note_type) == plan.expected(wanted)
}

test "a walk with a limit finds the first notes, and can go on to the truncated one" (
  plan: Plan,
  wanted: Kind,
  limit: u8,
) {
  expected = plan.expected(wanted)
  (notes, stop) = walk_first(plan.section(), wanted.note_type, limit % 8)
  expect notes == expected.notes.first_items(limit % 8)
  expect find_truncated(plan.section(), stop) == expected.truncated_at
}

test "it stops as soon as it has them" {
  section = note(2, "") + note(1, "a") + note(2, "") + note(1, "")
  expect walk_first(section, 1, 1) == ([Note { offset: 8, length: 1 }], 20)
}
