import io
import system { FakeDisk, FakeStdout }
import ./fixtures { in_file, note }

with Fs, Disk, FileInfo, FileControl = FakeDisk.new()
with Stdout, Console = FakeStdout.new()

// Prints a note of type 1 that the index says is at the start of a section of these bytes.
fn print_first(bytes: [u8], length: u32, sizes: Sizes) {
  section = in_file(bytes)
  var window = Window(0), printout = Printout { note_type: 1 }
  printout.add(section, edit window, [Note { offset: 0, length }], sizes)
  var output = Output.stdout()
  printout.print(section, edit output)
}

// The note is a long one by the second of these.
fn each_sizes() -> Sizes { each(Sizes {}, Sizes { region: 2, batch: 2 }) }

test "a note is read back from where the index says" {
  print_first(note(1, "abc"), 3, each_sizes())
  expect Stdout.out == "type=1 offset=0 length=3 payload=616263\n".bytes
}

test "a note whose header has changed since it was indexed isn't printed" {
  expect print_first(each(note(2, "abc"), note(1, "abcd")), 3, each_sizes()) fails :io(io.Error {
    reason: :changed,
    ..,
  })

  expect Stdout.out.is_empty()
}

test "a read that fails is the dump's fault, and not the output's" {
  Disk.read_at.answer_next(:failed(:denied))
  expect print_first(note(1, "abc"), 3, each_sizes()) fails :io(io.Error { reason: :denied, .. })
  expect Stdout.out.is_empty()
}
