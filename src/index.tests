import ./fixtures { Kind, Plan, header, note }
import ./notes { walk }

test "the index keeps each type's notes in order, and stops at a truncated note" {
  index = Index(note(1, "a") + note(2, "") + note(1, "") + header(2, 9) + note(1, ""))
  ones: List<Note> = [Note { offset: 0, length: 1 }, Note { offset: 20, length: 0 }]
  expect index.lookup(1) == Found { notes: ones, truncated_at: 28 }
  expect index.lookup(2) == Found { notes: [Note { offset: 12, length: 0 }], truncated_at: 28 }
  expect index.lookup(3) == Found { notes: [], truncated_at: 28 }
}

test "the index finds what was written" (plan: Plan, wanted: Kind) {
  expect Index(plan.section()).lookup(wanted.note_type) == plan.expected(wanted)
}

test "it gives just the first of them if there's a limit" (plan: Plan, wanted: Kind, limit: u8) {
  expect Index(plan.section()).lookup_first(wanted.note_type, limit % 8)
    == plan.expected(wanted).notes.first_items(limit % 8)
}

test "the index agrees with the walk on a damaged section" (plan: Plan, damage: List<(u16, u8)>) {
  var section = plan.section() + note(1, "")
  for (at, byte) in damage { section[Int(at) % section.size] = byte }

  index = Index(section)
  for kind in Kind.all {
    expect index.lookup(kind.note_type) == walk(section, kind.note_type)
  }
}

test "the index keeps long notes, and types that share their low bits" {
  section = note(1, "a".repeat(5000)) + note(257, "b") + note(1, "") + note(257, "")
  wanted: u32 = each(1, 257, 513)
  expect Index(section).lookup(wanted) == walk(section, wanted)
}
