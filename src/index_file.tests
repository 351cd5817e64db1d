import system { FakeDisk, FileTime }
import ./notes { Note }
import ./pages { Entry }
import ./sorter { Sorter }

with Fs, Disk, FileInfo, FileControl = FakeDisk.new()

fn label_of(inode: Int) -> Label {
  time = FileTime.from_seconds(1_800_000_000, 123_456_789)
  dump = Stamp { device: 1, inode, size: 200, modified: time, changed: time }
  Label { dump, offset: 4, size: 100, truncated_at: 96, page_size: 40 }
}

// Saves an index of this many empty notes of type 1, and returns its bytes.
fn save(label: Label, count: Size) -> List<u8> {
  var sorter = Sorter("a.index", label.format(0), 5)
  for i in 0..count { sorter.add(Entry { offset: 8 * i, note_type: 1, length: 0 }) }
  sorted = sorter.finish()
  file_changes.save_by_writer("a.index", out => write(edit out, label, sorted))
  io.read("a.index")
}

fn read_back(contents: [u8]) -> (Label, List<Note>) {
  io.save("a.index", contents)
  index = open("a.index")
  var cursor = index.pages().seek(1)
  (index.label, cursor.next_notes(1, 99))
}

test "an index reads back" {
  count = each(0, 1, 12)
  notes = List.filled_by(count, i => Note { offset: 8 * i, length: 0 })
  expect read_back(save(label_of(2), count)) == (label_of(2), notes)
}

test "so does the longest label" {
  (most, time) = (Int.min_value(), FileTime.from_seconds(Int.min_value(), 999_999_999))
  dump = Stamp { device: most, inode: most, size: 1 << 56, modified: time, changed: time }
  label = Label { dump, offset: 1 << 55, size: 1 << 55, truncated_at: 1 << 54, page_size: 1 << 16 }
  expect read_back(save(label, 0)).0 == label
}

test "one that's cut short anywhere is refused, and so is one that's been added to" {
  contents = save(label_of(2), 12)
  expect read_back(contents[..each(0..contents.size)]) fails Unusable.cut_short
  expect read_back(contents + [0]) fails Unusable.damaged
}

test "so is one with any bit flipped" {
  run_as_written()  // The tests above are already rerun with damaged inputs.
  var contents = save(label_of(2), 12)
  edit byte = contents[each(0..contents.size)]
  byte = byte ^ (u8(1) << each(0..8))
  expect read_back(contents) fails Unusable(_)
}

test "so is a mix of the indexes of two dumps" {
  (first, second) = (save(label_of(2), 12), save(label_of(3), 12))
  cut = each(0..first.size)
  mix = first[..cut] + second[cut..]
  if mix != first and mix != second { expect read_back(mix) fails Unusable.damaged }
}

test "a file of another kind isn't an index, and nor is a folder" {
  expect read_back(each("x", "this is some other program's file\n")) fails Unusable.not_an_index
  expect open(".") fails :not_an_index
  expect open("missing.index") fails :io(io.Error { reason: :missing, .. })
}
