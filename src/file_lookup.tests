import file_details
import io
import system { FakeDisk, FakeStdout }
import tasks
import ./fixtures { Kind, Plan, dump_around, first_listing, header, in_file, note, plain_listing }
import ./notes { walk }
import ./sample

with Fs, Disk, FileInfo, FileControl = FakeDisk.new()
with Stdout, Console = FakeStdout.new()

// Looks up the types in a file of this section, and compares that with the walk.
fn expect_same_as_walk(bytes: [u8], types: [u32], sizes: Sizes) {
  if bytes.is_empty() { return }  // An empty section is never left in its file.

  expect print_notes(in_file(bytes), types, Output.stdout(), sizes).truncated_at
    == walk(bytes, 0).truncated_at
  expect Stdout.out == walk_listing(bytes, types).bytes
}

fn walk_listing(bytes: [u8], types: [u32]) -> Text {
  types.map(wanted => plain_listing(bytes, wanted, walk(bytes, wanted).notes)).join("")
}

data TinySizes { region: u8, piece: u8, lead_in: u8, batch: u8, first_stage: u8 }

fn TinySizes.sizes(self) -> Sizes {
  region = 4 + Int(@region)
  Sizes {
    region,
    piece: 8 + @piece % 64,
    lead_in: @lead_in % 64,
    batch: region - @batch % region,
    first_stage: 1 + @first_stage % 3,
  }
}

test "it prints what the walk finds" (plan: Plan, kinds: [Kind; 3], tiny: TinySizes) {
  expect_same_as_walk(plan.section(), kinds.map(kind => kind.note_type), tiny.sizes())
}

// Nearly any offset in these passes for a header, so many guesses are wrong.
test "so it does in a section of small numbers" (words: List<u8>, cut: u8, tiny: TinySizes) {
  var bytes = List<u8>()
  for word in words { bytes.put_le32(word % 6) }
  bytes.truncate(max(bytes.size - cut % 8, 0))
  expect_same_as_walk(bytes, [1, 0, 4, 1], tiny.sizes())
}

test "a payload that's full of notes isn't taken for them" {
  inner = note(1, "x").repeat(20)
  bytes = note(1, "a") + note(each(1, 2), inner) + note(1, "b") + header(1, 999) + inner
  expect_same_as_walk(bytes, [1, 2, 1], Sizes { region: each(16, 64, 256), lead_in: 24, batch: 16 })
}

test "a long payload is printed whole, in its place" {
  bytes = note(1, "a") + note(1, "bcd".repeat(each(21_845, 21_846))) + note(1, "e")
  expect_same_as_walk(bytes, [1, 1], Sizes { region: 30_000, batch: 500 })
}

test "it prints what the walk finds in a sample" {
  var bytes = List<u8>()
  sample.write_section(100_000, one => bytes.extend(one))
  expect_same_as_walk(bytes, [1, 16, 33, 64, 0], Sizes { region: 16_384, piece: 5000, batch: 2000 })
}

fn expect_first_lines(bytes: [u8], types: [u32], sizes: Sizes, limit: Size) {
  expect print_notes(in_file(bytes), types, Output.stdout(), sizes, limit).truncated_at
    == walk(bytes, 0).truncated_at
  expect Stdout.out == first_listing(bytes, types, limit).bytes
}

test "with a limit, it prints each type's first notes, and still finds the truncated one" (
  plan: Plan,
  kinds: [Kind; 3],
  tiny: TinySizes,
  limit: u8,
) {
  bytes = note(1, "") + plan.section()
  expect_first_lines(bytes, kinds.map(kind => kind.note_type), tiny.sizes(), 1 + limit % 6)
}

test "so it does wherever the limit falls, among short notes and long ones" {
  whole = List.filled_by(30, i => note(u32(i % 3), "x".repeat(if i % 7 == 0 { 70 } else { 1 })))
  bytes = whole.flatten() + each(note(4, ""), header(1, 9))
  types: List<u32> = each([1], [1, 2, 1], [0, 257, 4, 2, 2])
  expect_first_lines(bytes, types, small_sizes, each(1..=11))
}

// The proof takes it on trust that the cores' results are added up in order.
test "so it does in whatever order the cores run" {
  bytes = List.filled_by(30, i => note(u32(i % 3), "x".repeat(i))).flatten() + header(1, 9)
  section = in_file(bytes)
  answer = simulate(only: [], () => print_notes(section, [1, 2, 1], Output.stdout(), small_sizes))
  expect answer.truncated_at == bytes.size - 8
  expect Stdout.out == walk_listing(bytes, [1, 2, 1]).bytes
}

test "so it does with a limit, which is reached in one stage or another" {
  bytes = List.filled_by(30, i => note(u32(i % 3), "x".repeat(i))).flatten() + header(1, 9)
  (section, limit) = (in_file(bytes), each(1, 4, 9))
  answer =
    simulate(only: [], () => print_notes(section, [1, 2, 1], Output.stdout(), small_sizes, limit))
  expect answer.truncated_at == bytes.size - 8
  expect Stdout.out == first_listing(bytes, [1, 2, 1], limit).bytes
}

test "with a limit, every line is printed before the rest of the section is read" {
  bytes = note(1, "a") + note(2, "b") + note(1, "c").repeat(100)
  section = in_file(bytes)
  Fs.failing_calls = [10]
  expect print_notes(section, [1, 2], Output.stdout(), small_sizes, 1) fails dump.Unreadable(_)
  expect Stdout.out == first_listing(bytes, [1, 2], 1).bytes
}

test "a lookup fails if any one of its reads does, and has printed nothing wrong" {
  bytes = note(1, "a") + note(2, "b".repeat(70)) + note(1, "c") + note(2, "")
  section = in_file(bytes)
  failing_call = each(0..=20)
  Fs.failing_calls = [failing_call]
  _ = print_notes(section, [1, 2], Output.stdout(), small_sizes) catch dump.Unreadable(_) {
    expect walk_listing(bytes, [1, 2]).bytes.starts_with(Stdout.out)
    expect failing_call < 20  // So no call was left out.
    return
  }

  expect not Disk.read_at returned :failed(_)
  expect Stdout.out == walk_listing(bytes, [1, 2]).bytes
}

// After the lookup's first few writes, the section is written over in place.
data Change {
  writes_before: Int,
  new_section: List<u8>,
  grows: Bool = true,
  keeps_time: Bool = false,  // Whether the time of modification is put back, as by `cp -p`.
}

fn Change.make(self, dump: io.File) {
  modified = dump.stat().modified
  dump.write_at(0, dump_around(@new_section))
  if @grows { dump.add(note(1, "more")) }
  if @keeps_time { file_details.set_metadata(dump, modified: modified) }
}

// A reader of the output who makes that change.
shared type Meddler { change: Change, dump: io.File, out: List<u8> = [] }

Meddler is Stdout {
  forward write, flush

  fn write_unbuffered(edit self, data: [u8], _more_ms: Int) -> Stdout.write_unbuffered {
    if @change.writes_before == 0 {
      @change.make(@dump) catch e { panic("{e}") }
    }

    @change.writes_before -= 1
    @out.extend(data)
    :done
  }
}

// Returns what was printed, and the truncated note.
fn meddled_lookup(
  bytes: [u8],
  types: [u32],
  sizes: Sizes,
  change: Change,
  limit: Size = no_limit,
) -> (Text, Size?) {
  section = in_file(bytes)
  _ = tasks.sleep(1s)  // The change gets a later time.
  with Stdout = (Meddler { change, dump: io.open_to_write("dump") }) {
    truncated_at = print_notes(section, types, Output.stdout(), sizes, limit).truncated_at
    (Stdout.out.utf8_lossy(), truncated_at)
  }
}

const small_sizes = Sizes { region: 64, piece: 32, lead_in: 16, batch: 64, first_stage: 1 }

test "a dump that's overwritten by a larger one during a lookup is refused" {
  bytes = note(1, "old!").repeat(1000)
  new_section = each(List.filled(bytes.size, u8(0)), note(1, "new!").repeat(1000))
  change = Change { writes_before: each(0, 100, 200), new_section }
  expect meddled_lookup(bytes, [1, 1], small_sizes, change) fails :io(io.Error {
    reason: :changed,
    ..,
  })
}

test "so it is if the notes that differ weren't printed, but lie in other places" {
  bytes = note(2, "").repeat(30) + note(1, "")
  change = Change { writes_before: 0, new_section: note(2, "abcd").repeat(20) + note(1, "") }
  expect meddled_lookup(bytes, [1], small_sizes, change) fails :io(io.Error {
    reason: :changed,
    ..,
  })
}

test "so is one that's overwritten by a dump of the same size and time" {
  bytes = note(1, "old!").repeat(30)
  new_section = note(1, "new!").repeat(30)
  change = Change { writes_before: 0, new_section, grows: false, keeps_time: true }
  expect meddled_lookup(bytes, [1], small_sizes, change) fails :io(io.Error {
    reason: :changed,
    ..,
  })
}

test "a second reading tells if just a truncated note beyond the limit has changed" {
  start = note(1, "a") + note(2, "").repeat(30)
  section = in_file(start + header(2, 1))
  query = Query { section, types: [1], wanted: Wanted([1]), limit: 1, sizes: small_sizes }
  before = query.answer(Output.hidden())
  io.open_to_write("dump").write_at(0, dump_around(start + header(2, 0)))
  expect query.answer(Output.hidden()).output.checksum != before.output.checksum
}

test "a dump that's added to is read up to the size that it had" (
  plan: Plan,
  kinds: [Kind; 3],
  tiny: TinySizes,
  writes_before: u8,
) {
  bytes = note(kinds[0].note_type, "") + plan.section()
  types = kinds.map(kind => kind.note_type)
  change = Change { writes_before: writes_before % 4, new_section: bytes }
  expect meddled_lookup(bytes, types, tiny.sizes(), change)
    == (walk_listing(bytes, types), walk(bytes, 0).truncated_at)
}

test "a dump that's overwritten never gives an answer that's right for neither version" (
  plan: Plan,
  damage: List<(u16, u8)>,
  tiny: TinySizes,
  writes_before: u8,
) {
  (grows, keeps_time, limit) = (each(true, false), each(true, false), each(no_limit, 1))
  bytes = note(1, "a") + plan.section() + note(1, "b")
  var new_section = copy bytes
  for (at, byte) in damage { new_section[Int(at) % bytes.size] = byte }

  change = Change { writes_before: writes_before % 4, new_section, grows, keeps_time }
  answer = meddled_lookup(bytes, [1, 0, 1], tiny.sizes(), change, limit) catch dump.Unreadable(e) {
    expect e is :io(io.Error { reason: :changed, .. })

    // One that's left as it was is only refused if it has a new time and the same size.
    expect new_section != bytes or not (grows or keeps_time)
    return
  }

  expect [bytes, new_section].any(version => {
    answer == (first_listing(version, [1, 0, 1], limit), walk(version, 0).truncated_at)
  })
}
