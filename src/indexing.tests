import system { FakeDisk, FakeStdout }
import ./fixtures { Kind, Plan, TinyIndex, in_file }

with Fs, Disk, FileInfo, FileControl = FakeDisk.new()
with Stdout, Console = FakeStdout.new()

test "an index has each type's notes, and its list adds them up" (plan: Plan, tiny: TinyIndex) {
  saved = save(in_file(plan.section()), "a.index", tiny.sizes())
  print_totals(saved.notes)

  index = index_file.open("a.index")
  var lines = ""
  for kind in Kind.all.sorted_by(kind => kind.note_type) {
    expected = plan.expected(kind)
    var cursor = index.pages().seek(kind.note_type)
    expect cursor.next_notes(kind.note_type, 9999) == expected.notes
    expect index.label.truncated_at == expected.truncated_at
    expect saved.truncated_at == expected.truncated_at

    (count, total) = (expected.notes.size, expected.notes.sum(note => Int(note.length)))
    if count > 0 {
      lines.add("type={kind.note_type} notes={count} bytes={total}\n")
    }
  }

  expect Stdout.out == lines.bytes
}
