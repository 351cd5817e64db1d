import system { FakeDisk, FakeStdout }
import ./fixtures { Kind, Plan, header, in_file, note, plain_listing }
import ./notes { walk }
import ./sample

with Fs, Disk, FileInfo, FileControl = FakeDisk.new()
with Stdout, Console = FakeStdout.new()

// Looks up the types in a file of this section, and compares that with the walk.
fn expect_same_as_walk(bytes: [u8], types: [u32], sizes: Sizes) {
  if bytes.is_empty() { return }  // An empty section is never left in its file.

  expect print_notes(in_file(bytes), types, sizes) == walk(bytes, 0).truncated_at
  lines = types.map(wanted => plain_listing(bytes, wanted, walk(bytes, wanted).notes))
  expect Stdout.out == lines.join("").bytes
}

data TinySizes { region: u8, piece: u8, lead_in: u8, batch: u8 }

fn TinySizes.sizes(self) -> Sizes {
  region = 4 + Int(@region)
  Sizes { region, piece: 8 + @piece % 64, lead_in: @lead_in % 64, batch: region - @batch % region }
}

test "it prints what the walk finds" (plan: Plan, kinds: [Kind; 3], tiny: TinySizes) {
  expect_same_as_walk(plan.section(), kinds.map(kind => kind.note_type), tiny.sizes())
}

// Nearly any offset in these passes for a header, so many guesses are wrong.
test "so it does in a section of small numbers" (words: List<u8>, cut: u8, tiny: TinySizes) {
  var bytes = List<u8>()
  for word in words { bytes.put_le32(word % 6) }
  bytes.truncate(max(bytes.size - cut % 8, 0))
  expect_same_as_walk(bytes, [1, 0, 4, 1], tiny.sizes())
}

test "a payload that's full of notes isn't taken for them" {
  inner = note(1, "x").repeat(20)
  bytes = note(1, "a") + note(each(1, 2), inner) + note(1, "b") + header(1, 999) + inner
  expect_same_as_walk(bytes, [1, 2, 1], Sizes { region: each(16, 64, 256), lead_in: 24, batch: 16 })
}

test "a long payload is printed whole, in its place" {
  bytes = note(1, "a") + note(1, "bcd".repeat(each(21_845, 21_846))) + note(1, "e")
  expect_same_as_walk(bytes, [1, 1], Sizes { region: 30_000, batch: 500 })
}

test "it prints what the walk finds in a sample" {
  var bytes = List<u8>()
  sample.write_section(100_000, one => bytes.extend(one))
  expect_same_as_walk(bytes, [1, 16, 33, 64, 0], Sizes { region: 16_384, piece: 5000, batch: 2000 })
}
