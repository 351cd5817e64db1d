import system { FakeDisk, FakeStdout }
import ./dump { Stamp }
import ./fixtures { Kind, Plan, TinyIndex, first_listing, in_file, note, plain_listing }
import ./indexing
import ./notes { walk }
import ./page_file
import ./sample

with Fs, Disk, FileInfo, FileControl = FakeDisk.new()
with Stdout, Console = FakeStdout.new()

fn look_up(types: [u32], sizes: Sizes, limit: Size = no_limit) -> Size? {
  print_notes("dump", index_file.open("a.index"), types, 3, sizes, limit)
}

fn walk_listing(bytes: [u8], types: [u32]) -> List<u8> {
  types.map(wanted => plain_listing(bytes, wanted, walk(bytes, wanted).notes)).join("").into_bytes()
}

fn expect_same_as_walk(bytes: [u8], types: [u32], saving: indexing.Sizes, sizes: Sizes) {
  _ = indexing.save(in_file(bytes), "a.index", saving)
  expect look_up(types, sizes) == walk(bytes, 0).truncated_at
  expect Stdout.out == walk_listing(bytes, types)
}

const small_sizes = Sizes { region: 16, piece: 32, batch: 16, saved_notes: 3 }

test "it prints what the walk finds" (plan: Plan, kinds: [Kind; 3], tiny: TinyIndex) {
  types = kinds.map(kind => kind.note_type) + [2]
  expect_same_as_walk(plan.section(), types, tiny.sizes(), each(small_sizes, Sizes {}))
}

test "so it does in a section of small numbers" (words: List<u8>, cut: u8, tiny: TinyIndex) {
  var bytes = List<u8>()
  for word in words { bytes.put_le32(word % 6) }
  bytes.truncate(max(bytes.size - cut % 8, 0))
  expect_same_as_walk(bytes, [1, 0, 5, 4, 1], tiny.sizes(), small_sizes)
}

test "so it does for every type in a sample" {
  var bytes = List<u8>()
  sample.write_section(100_000, one => bytes.extend(one))
  types = List.filled_by(66, i => u32(i))
  expect_same_as_walk(
    bytes,
    types,
    indexing.Sizes { run: 100, page: 64 },
    Sizes { saved_notes: 20 },
  )
}

test "with a limit, it prints each type's first notes, and still gives the truncated one" (
  plan: Plan,
  kinds: [Kind; 3],
  tiny: TinyIndex,
  limit: u8,
) {
  (bytes, types) = (plan.section(), kinds.map(kind => kind.note_type))
  _ = indexing.save(in_file(bytes), "a.index", tiny.sizes())
  expect look_up(types, small_sizes, 1 + limit % 8) == walk(bytes, 0).truncated_at
  expect Stdout.out == first_listing(bytes, types, 1 + limit % 8).bytes
}

test "it reads little of the dump or the index to print the first of many notes" {
  _ = indexing.save(in_file(note(1, "a").repeat(2000)), "a.index", indexing.Sizes { page: 64 })
  reads_before = Disk.read_at.calls.size + Disk.read_at_yielding.calls.size
  expect look_up([1], Sizes {}, 1) is none
  expect Stdout.out == "type=1 offset=0 length=1 payload=61\n".bytes
  expect Disk.read_at.calls.size + Disk.read_at_yielding.calls.size - reads_before <= 12
}

test "another file is refused even if its bytes, size and times are the same" {
  Fs.files["dump"] = note(1, "a")
  Fs.files["twin"] = note(1, "a")
  extent = Extent { offset: 0, length: none }
  (section, twin) =
    (dump.open_section_file("dump", extent, 1), dump.open_section_file("twin", extent, 1))
  expect Stamp { ..twin.stamp(), inode: section.stamp().inode } == section.stamp()

  _ = indexing.save(section, "a.index")
  expect print_notes("twin", index_file.open("a.index"), [1], 1) fails Refusal.out_of_date
  expect Stdout.out.is_empty()
}

test "so is a note whose header has changed with no other sign" {
  _ = indexing.save(in_file(note(1, "abcd") + note(1, "e")), "a.index")
  old_index = index_file.open("a.index")
  section = in_file(note(1, "abcd") + each(note(2, "e"), note(1, "ef")))
  var cursor = old_index.pages().seek(1)
  notes = cursor.next_notes(1, 9)
  expect file_lookup.print_found(section, 1, notes, Output.stdout(), Sizes {}) fails :io(io.Error {
    reason: :changed,
    ..,
  })

  expect Stdout.out.is_empty()
}

test "a damaged index gives the right answer, or fails after the start of it" (
  plan: Plan,
  tiny: TinyIndex,
  damage: List<(u16, u8)>,
) {
  bytes = note(1, "a").repeat(40) + plan.section()
  _ = indexing.save(in_file(bytes), "a.index", tiny.sizes())
  saved = io.read("a.index")
  var damaged = copy saved
  for (at, byte) in damage.first_items(2) { damaged[saved.size - 1 - Int(at) % saved.size] = byte }
  io.save("a.index", damaged)

  truncated_at = look_up([1, 0], small_sizes) catch page_file.Unusable(_) {
    expect damaged != saved and walk_listing(bytes, [1, 0]).starts_with(Stdout.out)
    return
  }

  expect truncated_at == walk(bytes, 0).truncated_at and Stdout.out == walk_listing(bytes, [1, 0])
}

test "a lookup fails if any one of its file calls does, and has printed nothing wrong" {
  bytes = note(1, "a") + note(2, "b".repeat(70)) + note(1, "c") + note(2, "")
  _ = indexing.save(in_file(bytes), "a.index", indexing.Sizes { page: 27 })
  failing_call = each(0..=40)
  Fs.failing_calls = [failing_call]
  _ = look_up([1, 2], small_sizes) catch failure {
    expect failure is page_file.Unusable(:io(_)) | Refusal(:unreadable(_))
    expect walk_listing(bytes, [1, 2]).starts_with(Stdout.out)
    expect failing_call < 40  // So no call was left out.
    return
  }

  expect Stdout.out == walk_listing(bytes, [1, 2])
}
