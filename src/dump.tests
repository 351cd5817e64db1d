import file_details
import sim
import system { FakeDisk, OpenFile }
import tasks
import server/scenarios { CommandResult, run_command, write_file }

test "a section is the same whatever pieces it's read in" (dump: List<u8>, cut: u8, piece: u8)
    with Fs, Disk, FileInfo, FileControl = FakeDisk.new() {
  Fs.files["dump"] = dump
  piece_size = 1 + piece % 5
  expect read_extent(io.open("dump"), Extent { offset: 0, length: none }, piece_size) == dump

  offset = min(Int(cut), dump.size) / 2
  length = (dump.size - offset) * 2 / 3
  expect read_extent(io.open("dump"), Extent { offset, length }, piece_size)
    == dump[offset..offset + length]
}

test "pieces past the end of the file aren't made up"
    with Fs, Disk, FileInfo, FileControl = FakeDisk.new() {
  Fs.files["dump"] = List.filled(40, u8(1))
  expect read_in_pieces(io.open("dump"), 1, 40, each(1, 3, 40)) is none
}

fn open_in_file(extent: Extent) -> SectionFile {
  :in_file(section) =
    take open_section("dump", extent, 3, small_size: 2) else panic("it isn't small")
  section
}

test "only a small section is read whole" with Fs, Disk, FileInfo, FileControl = FakeDisk.new() {
  Fs.files["dump"] = copy "abcdef".bytes
  expect open_section("dump", Extent { offset: 4, length: none }, 3, small_size: 2)
    is :in_memory(['e', 'f'], _)
  expect open_in_file(Extent { offset: 3, length: none }).size == 3
  expect open_section("dump", Extent { offset: 1, length: 6 }, 3, small_size: 2) fails :too_short(
    _,
    6,
  )
}

test "a window counts from the start of the section"
    with Fs, Disk, FileInfo, FileControl = FakeDisk.new() {
  Fs.files["dump"] = copy "abcdef".bytes
  var window = Window(each(0, 99))
  window.load(open_in_file(Extent { offset: 1, length: 4 }), 1, 4)
  expect window.bytes(2, 4) == "de".bytes
  expect not window.has(0, 2) and not window.has(2, 5)
}

test "a dump that shrinks while it's open has changed, and one that grows may not have"
    with Fs, Disk, FileInfo, FileControl = FakeDisk.new() {
  Fs.files["dump"] = copy "abcdef".bytes
  section = open_in_file(Extent { offset: 0, length: none })
  expect not section.may_have_changed()
  io.open_to_write("dump").add("g")
  expect section.may_have_changed()

  io.open_to_write("dump").resize(5)
  var window = Window(0)
  expect window.load(section, 0, 6) fails :io(io.Error { reason: :changed, .. })
  expect section.may_have_changed() fails :io(io.Error { reason: :changed, .. })
}

test "a dump whose size can't be had isn't taken not to have grown"
    with Fs, Disk, FileInfo, FileControl = FakeDisk.new() {
  Fs.files["dump"] = copy "abcdef".bytes
  extent = Extent { offset: 1, length: none }
  section = open_section("dump", extent, 3, small_size: each(2, 9))
  expect section.outgrown_size(extent) is none

  FileInfo.stat_of.answer_next(:failed(:busy))
  expect section.outgrown_size(extent) fails :io(_)
}

// A program that prints a part of the dump, which it reads two bytes at a time.
fn print_part() -> u8 {
  part = read_extent(io.open("dump"), Extent { offset: 1, length: 6 }, 2) catch _ { return 2 }
  Stdout.write(part)
  0
}

test "a section that's read into memory never mixes two versions of a dump" with scenarios {
  scenarios.run(print_part, autostart: false, () => {
    write_file("dump", "abcdefgh")
    operation = each(1..=12)
    later = each("ABCDEFGH", "ABCDEFGHIJ", "abcdefghij")
    (result, change) = sim.pause_at_file_operation(
      operation,
      1m,
      () => run_command(""),
      _ => {
        _ = tasks.sleep(1s)  // The change gets a later time.
        write_file("dump", later)
      },
    )

    if operation == 12 { expect change is none }  // So no operation was left out.
    if later == "abcdefghij" {
      expect result == CommandResult { stdout: "bcdefg" }
    } else {
      expect (result.exit_code, result.stdout[..]) is (0, "bcdefg") | (0, "BCDEFG") | (2, "")
    }
  })
}

fn print_whole() -> u8 {
  whole = read_extent(io.open("dump"), Extent { offset: 0, length: none }, 2) catch _ { return 2 }
  Stdout.write(whole)
  0
}

test "a whole dump that changes while it's read into memory is read again" with scenarios {
  scenarios.run(print_whole, autostart: false, () => {
    write_file("dump", "abcdefgh")
    operation = each(1..=12)
    later = each("ABCD", "ABCDEFGH", "ABCDEFGHIJ", "abcdefghij")
    (result, change) = sim.pause_at_file_operation(
      operation,
      1m,
      () => run_command(""),
      _ => {
        _ = tasks.sleep(1s)  // The change gets a later time.
        write_file("dump", later)
      },
    )

    if operation == 12 { expect change is none }  // So no operation was left out.
    expect result.exit_code == 0 and (result.stdout == "abcdefgh" or result.stdout == later)
  })
}

// Writes over the dump in place, and then puts its time of modification back, as `cp -p` does.
fn write_keeping_time(dump: io.File, contents: Str) {
  modified = dump.stat().modified
  dump.write_at(0, contents)
  file_details.set_metadata(dump, modified: modified)
}

fn overwrite_keeping_time(contents: Str) {
  scenarios.main_host().run_function(() => {
    write_keeping_time(io.open_to_write("dump"), contents) catch e { panic("{e}") }
  })
}

test "nor are two versions mixed if they have the same size and time" with scenarios {
  is_whole = each(true, false)
  scenarios.run(() => if is_whole { print_whole() } else { print_part() }, autostart: false, () => {
    write_file("dump", "abcdefgh")
    operation = each(1..=12)
    later = each("ABCDEFGH", "abcdefgh")
    (result, change) = sim.pause_at_file_operation(
      operation,
      1m,
      () => run_command(""),
      _ => {
        _ = tasks.sleep(1s)
        overwrite_keeping_time(later)
      },
    )

    if operation == 12 { expect change is none }  // So no operation was left out.
    (first, second) = if is_whole { ("abcdefgh", later[..]) } else { ("bcdefg", later[1..7]) }
    is_refused = not is_whole and first != second and result == CommandResult { exit_code: 2 }
    expect is_refused or [first, second].any(stdout => result == CommandResult { stdout })
  })
}

// A disk that reads two bytes at a time. Before each read, another program writes a counter to both
// ends of the dump and puts its time of modification back, until the counter reaches `last`.
type BusyDisk { dump: io.File, last: Int }

fn counted_dump(counter: Int) -> Text { "{counter.zero_pad(4)}..{counter.zero_pad(4)}" }

fn BusyDisk.count_up(self) {
  counter = @dump.read_exact(0, 4)?.to_int() else panic("the dump starts with the counter")
  Sim.delay(1000)  // The change gets a later time.
  if counter < @last { write_keeping_time(@dump, counted_dump(counter + 1)) }
}

BusyDisk is Disk {
  forward open, open_like, open_to_change, open_above, save_target, draft, draft_in_turn
  forward draft_like, create_to_replace, publish, copy_range, write_at, sync, sync_yielding
  forward resize, reserve, truncate_and_reopen, size, stat_file, lock, is_locked, sync_parent
  forward unlink, keep_open, free_space, close, real_path

  fn read_at(self, file: OpenFile, at: Int, edit into: [u8]) -> Disk.read_at {
    @count_up() catch e { panic("{e}") }
    Disk.read_at(file, at, edit into[..min(2, into.size)])
  }

  fn read_at_yielding(self, file: OpenFile, at: Int, edit into: [u8]) -> Disk.read_at_yielding {
    @count_up() catch e { panic("{e}") }
    Disk.read_at_yielding(file, at, edit into[..min(2, into.size)])
  }
}

fn read_while_counting(last: Int, piece_size: Size) -> List<u8> {
  io.save("dump", counted_dump(0))
  with Disk = (BusyDisk { dump: io.open_to_write("dump"), last }) {
    read_extent(io.open("dump"), Extent { offset: 0, length: none }, piece_size)
  }
}

test "a whole dump that keeps changing is refused"
    with Fs, Disk, FileInfo, FileControl = FakeDisk.new() {
  expect read_while_counting(9999, each(4, 100)) fails io.Error { reason: :changed, .. }
}

test "however long it goes on changing, two versions aren't mixed"
    with Fs, Disk, FileInfo, FileControl = FakeDisk.new() {
  last = each(0..60)
  bytes = read_while_counting(last, each(4, 100)) catch io.Error { reason: :changed, .. } {
    expect last > 5  // One that only changed during the first reading is read again.
    return
  }

  expect bytes == counted_dump(last).bytes
}

// A program that opens the dump three times, and prints a byte that it reads through each handle.
fn print_by_each_handle() -> u8 {
  {
    section = open_in_file(Extent { offset: 0, length: none })
    for job in 0..3 {
      var window = Window(job)
      window.load(section, job, job + 1)
      Stdout.write(window.bytes(job, job + 1))
    }
  } catch _ {
    return 2
  }

  0
}

// The proofs take it that every handle reads the same file.
test "a dump that's replaced while it's being opened is read from just one file" with scenarios {
  scenarios.run(print_by_each_handle, autostart: false, () => {
    write_file("dump", "abc")
    operation = each(1..=15)
    (result, change) = sim.pause_at_file_operation(
      operation,
      1m,
      () => run_command(""),
      _ => {
        scenarios.main_host().run_function(() => io.save("dump", "ABC") catch e { panic("{e}") })
      },
    )

    if operation == 15 { expect change is none }  // So no operation was left out.
    expect result == CommandResult { stdout: if operation == 1 { "ABC" } else { "abc" } }
  })
}
