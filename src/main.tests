// These tests run the real main on a simulated machine.
import file_details
import io
import sim
import system { FileTime }
import tasks
import server/scenarios { CommandResult, read_file_bytes, run_command, start_command, write_file }
import ./fixtures { Kind, Plan, header, note }

// Runs a test's commands on a machine that has one whole dump, and one that's truncated.
fn with_dumps(scene: fn()) {
  scenarios.run(main, autostart: false, () => {
    whole = note(1, "abc") + note(16, "") + note(1, "hello")
    write_file("whole", whole)
    write_file("cut", whole + header(2, 99) + note(1, "lost"))
    scene()
  })
}

const ones =
  "type=1 offset=0 length=3 payload=616263\ntype=1 offset=20 length=5 payload=68656c6c6f\n"

test "lookup prints the notes of each type, in the order that the types were given" with scenarios {
  lookup = each("lookup", "lookup --walk")
  with_dumps(() => {
    expect run_command("{lookup} whole 0x10 5 1")
      == CommandResult { stdout: "type=16 offset=12 length=0 payload=\n{ones}" }
    expect run_command("{lookup} whole 5") == CommandResult {}
  })
}

test "lookup prints the notes before a truncated one, and reports its offset" with scenarios {
  lookup = each("lookup", "lookup --walk")
  with_dumps(() => {
    stderr = "notes: the note at offset 36 runs past the end of the section\n"
    expect run_command("{lookup} cut 1 2") == CommandResult { exit_code: 1, stdout: ones, stderr }
  })
}

test "lookup prints all of a long payload" with scenarios {
  with_dumps(() => {
    write_file("long", note(1, "a".repeat(70_001)))
    expect run_command("lookup long 1").stdout
      == "type=1 offset=0 length=70001 payload={"61".repeat(70_001)}\n"
  })
}

test "--offset and --length say where the section is, and nothing beyond it is read"
    with scenarios {
  with_dumps(() => {
    write_file("inside", concat(["xyz", note(1, "abc"), note(1, "secret")]))
    stdout = "type=1 offset=0 length=3 payload=616263\n"
    expect run_command("lookup inside 1 --offset 3 --length 12") == CommandResult { stdout }

    stderr = "notes: the note at offset 12 runs past the end of the section\n"
    expect run_command("lookup inside 1 --offset 3 --length 25")
      == CommandResult { exit_code: 1, stdout, stderr }

    expect run_command("lookup inside 1 --offset 15").stdout
      == "type=1 offset=0 length=6 payload=736563726574\n"
    expect run_command("lookup inside 1 --offset 31") == CommandResult {}
  })
}

test "a section that doesn't fit in the dump is refused" with scenarios {
  extent = each("--offset 37", "--length 37", "--offset 1 --length 36", "--length 1000T")
  with_dumps(() => {
    stderr = "notes: \"whole\": the section doesn't fit in this 36-byte dump\n"
    expect run_command("lookup whole 1 {extent}") == CommandResult { exit_code: 2, stderr }
  })
}

test "lookup refuses a missing dump, and a bad or missing type" with scenarios {
  with_dumps(() => {
    expect run_command("lookup x 1")
      == CommandResult { exit_code: 2, stderr: "notes: \"x\": no such file or folder\n" }
    expect run_command("lookup whole 4294967296").exit_code == 2
    expect run_command("lookup whole").exit_code == 2
  })
}

test "a dump that ends in a header or lacks its last padding isn't said to have grown"
    with scenarios {
  with_dumps(() => {
    write_file("cut_header", concat([note(1, "abc"), "\u{1}\0\0\0\0"]))
    expect run_command("lookup cut_header 1") == CommandResult {
      exit_code: 1,
      stdout: "type=1 offset=0 length=3 payload=616263\n",
      stderr: "notes: the note at offset 12 runs past the end of the section\n",
    }

    write_file("unpadded", concat([note(1, "abc"), header(2, 5), "defgh"]))
    expect run_command("lookup unpadded 2 1 --walk") == CommandResult {
      stdout: "type=2 offset=12 length=5 payload=6465666768\n"
        + "type=1 offset=0 length=3 payload=616263\n",
    }
  })
}

// What another program does to a dump. Each leaves a larger one under its name.
type Growth = append | overwrite | rename_and_replace

fn Growth.make(self, earlier: [u8], later: [u8]) {
  scenarios.main_host().run_function(() => {
    {
      if self is :rename_and_replace { io.rename("dump", "renamed") }
      from = if self is :append { earlier.size } else { 0 }
      io.open_to_write("dump").write_at(from, later[from..])
    } catch e {
      panic("{e}")
    }
  })
}

// Makes a dump grow before each of a lookup's file operations in turn. The dump has a note of
// `filler` bytes, and may end in one that's still being written.
fn expect_told_of_growth(filler: Size, is_cut: Bool, options: Str, growth: Growth) {
  later = concat([note(9, ""), note(9, List.filled(filler, u8(1))), note(1, "a"), note(1, "more")])
  earlier = later[..later.size - if is_cut { 2 } else { 12 }]
  command = "lookup dump 1 {options.replace("SIZE", "{earlier.size}")}"

  write_file("dump", later)
  for_later = run_command(command)
  write_file("dump", earlier)
  for_earlier = run_command(command)
  expect not for_later.stderr.contains("grew") and not for_earlier.stderr.contains("grew")

  notice = if growth is :rename_and_replace or options.contains("--length") {
    ""
  } else {
    "notes: the dump grew during the lookup, and only its first {earlier.size} bytes were read\n"
  }

  var operation = 1
  loop {
    write_file("dump", earlier)
    (result, change) = sim.pause_at_file_operation(
      operation,
      1m,
      () => run_command(command),
      _ => {
        _ = tasks.sleep(1s)  // The change gets a later time.
        growth.make(earlier, later)
      },
    )

    if change is none { break }
    expect result == for_later
      or result == CommandResult { ..for_earlier, stderr: notice + for_earlier.stderr }
    operation += 1
  }
}

test "whenever a dump grows, a lookup reads all of it or says that it didn't" with scenarios {
  options = "{each("", "--walk")} {each("", "--offset 8", "--length SIZE", "--first 1")}"
  (is_cut, growth) = (each(false, true), each(Growth.all))
  scenarios.run(main, autostart: false, () => expect_told_of_growth(0, is_cut, options, growth))
}

test "so it does in a dump that's left in its file, or read on all cores" with scenarios {
  set_time_limit(120s)
  options = each("", "--walk", "--offset 8", "--length SIZE", "--first 1")
  growth = each(Growth.all)
  scenarios.run(main, autostart: false, () => expect_told_of_growth(4 << 20, true, options, growth))
}

fn sevens() -> List<u8> {
  note(7, "abc") + note(2, "") + note(7, "defgh") + note(16, "z")
}

const sevens_list = "type=2 notes=1 bytes=0\ntype=7 notes=2 bytes=8\ntype=16 notes=1 bytes=1\n"

// With `--offset 5 --length 46`, the note at offset 32 is truncated.
fn headed() -> List<u8> {
  concat([
    "HEAD!",
    note(1, "ab"),
    note(3, "wxyz"),
    note(1, ""),
    note(1, "0123456789"),
    note(3, "q"),
  ])
}

const truncated_at_32 = "notes: the note at offset 32 runs past the end of the section\n"

// Runs some file calls as another program would.
fn on_disk(action: fn() fails io.Error) {
  scenarios.main_host().run_function(() => action() catch e { panic("{e}") })
}

test "index lists each type in rising order, and replaces the file that's there" with scenarios {
  with_dumps(() => {
    write_file("a.dump", sevens())
    write_file("a.index", "old")
    expect run_command("index a.dump a.index") == CommandResult { stdout: sevens_list }
    expect read_file_bytes("a.index") is some(saved) and saved.starts_with("notesix1")
  })
}

test "index lists the notes before a truncated one, and reports its offset" with scenarios {
  with_dumps(() => {
    write_file("b.dump", headed())
    expect run_command("index b.dump b.index --offset 5 --length 46") == CommandResult {
      exit_code: 1,
      stdout: "type=1 notes=2 bytes=2\ntype=3 notes=1 bytes=4\n",
      stderr: truncated_at_32,
    }
  })
}

test "index refuses a bad name or dump, and leaves the file as it was" with scenarios {
  (arguments, message) = each(
    ("whole cut", "an index's name has to end in .index"),
    ("x a.index", "\"x\": no such file or folder"),
    ("whole a.index --offset 37", "\"whole\": the section doesn't fit in this 36-byte dump"),
  )

  with_dumps(() => {
    write_file("a.index", "old")
    before = (read_file_bytes("cut"), read_file_bytes("a.index"))
    expect run_command("index {arguments}")
      == CommandResult { exit_code: 2, stderr: "notes: {message}\n" }
    expect (read_file_bytes("cut"), read_file_bytes("a.index")) == before
  })
}

test "index won't replace the dump, by any name or link" with scenarios {
  names = each(
    "a.index a.index",
    "a.index d/../a.index",
    "a.index soft.index",
    "soft.index a.index",
    "a.index hard.index",
  )
  with_dumps(() => {
    write_file("a.index", sevens())
    on_disk(() => {
      io.make_folders("d")
      file_details.make_symlink("a.index", "soft.index")
      file_details.make_hard_link("a.index", "hard.index")
    })

    expect run_command("index {names}")
      == CommandResult { exit_code: 2, stderr: "notes: the index would replace the dump\n" }
    on_disk(
      () => for name in ["a.index", "soft.index", "hard.index"] {
        expect io.read("./{name}") == sevens()
      }
    )
  })
}

test "index exits with 3, and lists nothing, if the index can't be written" with scenarios {
  (index, reason) = each(("x/a.index", "no such file or folder"), ("d.index", "it's a folder"))
  with_dumps(() => {
    write_file("d.index/a", "")
    stderr = "notes: the index can't be written: \"{index}\": {reason}\n"
    expect run_command("index cut {index}") == CommandResult { exit_code: 3, stderr }
  })
}

// Runs a test's commands on a machine that has a.dump, and its index in a.index.
fn with_index(scene: fn()) {
  scenarios.run(main, autostart: false, () => {
    write_file("a.dump", sevens())
    expect run_command("index a.dump a.index") == CommandResult { stdout: sevens_list }
    _ = tasks.sleep(1s)  // A change gets a later time.
    scene()
  })
}

test "lookup answers from a saved index" with scenarios {
  with_index(() => {
    stdout = """
      type=16 offset=36 length=1 payload=7a
      type=7 offset=0 length=3 payload=616263
      type=7 offset=20 length=5 payload=6465666768
      type=2 offset=12 length=0 payload=

      """
    expect run_command("lookup a.dump 16 9 7 2 --index a.index") == CommandResult { stdout }
  })
}

test "the index remembers its section, and the truncated note" with scenarios {
  with_dumps(() => {
    write_file("b.dump", headed())
    expect run_command("index b.dump b.index --offset 5 --length 46").exit_code == 1
    stdout = """
      type=3 offset=12 length=4 payload=7778797a
      type=1 offset=0 length=2 payload=6162
      type=1 offset=24 length=0 payload=

      """
    expect run_command("lookup b.dump 3 1 --index b.index")
      == CommandResult { exit_code: 1, stdout, stderr: truncated_at_32 }
  })
}

test "a lookup from a saved index ends just as the walk does" (plan: Plan) with scenarios {
  types = Kind.all.map(kind => "{kind.note_type}").join(" ")
  with_dumps(() => {
    write_file("dump", concat(["xyz", plan.section()]))
    walked = run_command("lookup dump {types} --walk --offset 3")
    indexed = run_command("index dump a.index --offset 3")
    expect (indexed.exit_code, indexed.stderr) == (walked.exit_code, walked.stderr)
    expect run_command("lookup dump {types} --index a.index") == walked
  })
}

test "a section with no whole note gets an index and no lines" with scenarios {
  stderr = "notes: the note at offset 0 runs past the end of the section\n"
  (dump, ending) = each(("", CommandResult {}), ("abc", CommandResult { exit_code: 1, stderr }))
  with_dumps(() => {
    write_file("dump", dump)
    expect run_command("index dump a.index") == ending
    expect run_command("lookup dump 0 --index a.index") == ending
  })
}

test "--offset, --length and --walk are refused beside --index" with scenarios {
  option = each("--offset 0", "--length 48", "--walk")
  with_index(() => {
    result = run_command("lookup a.dump 7 --index a.index {option}")
    expect (result.exit_code, result.stdout) == (2, "")
    expect result.stderr.contains("--index doesn't go with --offset, --length or --walk")
  })
}

// Runs a test's commands on a machine whose a.dump has three notes of type 7, three of type 2 and
// one of type 16, and whose a.index is its index.
fn with_threes(scene: fn()) {
  with_dumps(() => {
    write_file("a.dump", concat([
      note(7, "abc"),
      note(2, ""),
      note(7, "defgh"),
      note(7, "ij"),
      note(16, "z"),
      note(2, "wxyz"),
      note(2, "q"),
    ]))

    stdout = "type=2 notes=3 bytes=5\ntype=7 notes=3 bytes=10\ntype=16 notes=1 bytes=1\n"
    expect run_command("index a.dump a.index") == CommandResult { stdout }
    scene()
  })
}

fn each_lookup() -> Text { each("lookup", "lookup --walk", "lookup --index a.index") }

test "--first counts for each type by itself, and for each time that it's given" with scenarios {
  lookup = each_lookup()
  with_threes(() => {
    expect run_command("{lookup} a.dump 2 7 --first 1") == CommandResult {
      stdout: "type=2 offset=12 length=0 payload=\ntype=7 offset=0 length=3 payload=616263\n",
    }

    of_2 = "type=2 offset=12 length=0 payload=\ntype=2 offset=60 length=4 payload=7778797a\n"
    of_7 = "type=7 offset=0 length=3 payload=616263\ntype=7 offset=20 length=5 payload=6465666768\n"
    of_16 = "type=16 offset=48 length=1 payload=7a\n"
    expect run_command("{lookup} a.dump 7 9 16 2 7 --first 2")
      == CommandResult { stdout: "{of_7}{of_16}{of_2}{of_7}" }
    expect run_command("{lookup} a.dump 2 16 9 7 2 --first 2")
      == CommandResult { stdout: "{of_2}{of_16}{of_7}{of_2}" }
    expect run_command("{lookup} a.dump 2 7 --first 99999999999999999999")
      == run_command("{lookup} a.dump 2 7")
  })
}

test "--first only counts the notes in the section" with scenarios {
  with_dumps(() => {
    inside = [note(1, "ab"), note(3, "wxyz"), note(1, ""), note(3, "k"), note(1, "c")].flatten()
    write_file("b.dump", concat(["HEAD!", note(3, "out"), inside, note(3, "out")]))
    stdout = """
      type=3 offset=12 length=4 payload=7778797a
      type=3 offset=32 length=1 payload=6b
      type=1 offset=0 length=2 payload=6162
      type=1 offset=24 length=0 payload=
      type=1 offset=44 length=1 payload=63

      """
    expect run_command("lookup b.dump 3 1 --first 3 --offset 17 --length 56")
      == CommandResult { stdout }
  })
}

test "--first still reports a truncated note that comes after all that it prints" with scenarios {
  lookup = each_lookup()
  with_dumps(() => {
    expect run_command("index cut a.index").exit_code == 1
    expect run_command("{lookup} cut 1 --first 1") == CommandResult {
      exit_code: 1,
      stdout: "type=1 offset=0 length=3 payload=616263\n",
      stderr: "notes: the note at offset 36 runs past the end of the section\n",
    }
  })
}

test "--first gives the start of each type's lines, and ends as the lookup does without it" (
  plan: Plan,
  kinds: [Kind; 3],
  count: u8,
) with scenarios {
  (lookup, limit) = (each_lookup(), 1 + count % 4)
  with_dumps(() => {
    write_file("dump", plan.section())
    expect run_command("index dump a.index").exit_code <= 1
    whole = kinds.map(kind => run_command("{lookup} dump {kind.note_type}"))
    lines = whole.flat_map(one => one.stdout.lines().first_items(limit).map(line => "{line}\n"))
    types = kinds.map(kind => "{kind.note_type}").join(" ")
    expect run_command("{lookup} dump {types} --first {limit}")
      == CommandResult { ..whole[0], stdout: lines.join("") }
  })
}

test "--first refuses anything but a whole number of at least 1" with scenarios {
  (lookup, count) = (each_lookup(), each("0", "-1", "few", "1.5"))
  with_threes(() => {
    result = run_command("{lookup} a.dump 7 --first {count}")
    expect (result.exit_code, result.stdout) == (2, "")
    expect result.stderr.contains("must be a whole number of at least 1")
  })
}

test "only lookup takes --first, and its help says so" with scenarios {
  command = each("index a.dump b.index", "bench .", "sample 8")
  with_threes(() => {
    result = run_command("{command} --first 1")
    expect (result.exit_code, result.stdout) == (2, "")
    expect run_command("lookup --help").stdout.contains("--first N")
  })
}

// What another program does to a.dump.
type Change = overwrite | overwrite_keeping_time | append | shorten | touch

fn Change.make(self) {
  _ = tasks.sleep(1s)  // The change gets a later time.
  on_disk(() => {
    file = io.open_to_write("a.dump")
    modified = file.stat().modified
    match self {
      :overwrite | :overwrite_keeping_time => file.write_at(12, header(7, 0))
      :append => file.add(note(7, "more"))
      :shorten => file.resize(12)
      :touch => file_details.set_metadata(file, modified: FileTime.from_seconds(1))
    }

    if self is :overwrite_keeping_time { file_details.set_metadata(file, modified: modified) }
  })
}

const out_of_date = CommandResult { exit_code: 2, stderr: "notes: the index is out of date\n" }

test "an index is out of date once its dump has changed, and isn't rebuilt" with scenarios {
  (change, wanted) = (each(Change.all), each("7", "9", "7 --first 1"))
  with_index(() => {
    saved = read_file_bytes("a.index")
    change.make()
    expect run_command("lookup a.dump {wanted} --index a.index") == out_of_date
    expect read_file_bytes("a.index") == saved
  })
}

test "so it is for a copy, a folder or a dump that was renamed, but not for a link" with scenarios {
  with_index(() => {
    on_disk(() => {
      io.copy_file("a.dump", "copy")
      file_details.make_symlink("a.dump", "link")
    })

    expect run_command("lookup link 9 --index a.index") == CommandResult {}
    expect run_command("lookup copy 7 --index a.index") == out_of_date
    expect run_command("lookup . 7 --index a.index") == out_of_date

    on_disk(() => io.rename("a.dump", "renamed"))
    expect run_command("lookup renamed 7 --index a.index") == out_of_date
    expect run_command("lookup a.dump 7 --index a.index")
      == CommandResult { exit_code: 2, stderr: "notes: \"a.dump\": no such file or folder\n" }
  })
}

test "lookup says why an index can't be used" with scenarios {
  (name, reason) = each(
    ("missing", "\"missing\": no such file or folder"),
    ("other", "it isn't an index"),
    ("short", "it's cut short"),
    ("damaged", "it's damaged"),
  )

  with_index(() => {
    saved = read_file_bytes("a.index") else panic("it was saved")
    write_file("other", "this is some other program's file\n")
    write_file("short", saved[..saved.size - 1])
    write_file("damaged", saved[..saved.size - 1] + [0])
    expect run_command("lookup a.dump 7 --index {name}")
      == CommandResult { exit_code: 2, stderr: "notes: the index can't be used: {reason}\n" }
    expect read_file_bytes("missing") is none
  })
}

// Runs a command, and does something else just before one of its file operations. Returns none if
// the command had fewer.
fn interrupt(command: Str, operation: Int, meddle: concurrent fn()) -> CommandResult? {
  (result, meddled) =
    sim.pause_at_file_operation(operation, 1m, () => run_command(command), _ => meddle())
  if meddled is none { none } else { result }
}

test "whenever the dump changes during a lookup from an index, it ends as out of date"
    with scenarios {
  change = each(Change.all)
  with_index(() => {
    var operation = 1
    loop {
      write_file("a.dump", sevens())
      expect run_command("index a.dump a.index").exit_code == 0
      result =
        interrupt("lookup a.dump 2 7 --index a.index", operation, () => change.make()) else break
      expect (result.exit_code, result.stderr) == (out_of_date.exit_code, out_of_date.stderr)
      operation += 1
    }

    expect operation > 10
  })
}

test "whenever it changes during index, the index is refused, right or out of date" with scenarios {
  (change, options) = (each(Change.all), each("", "--length 12"))
  with_dumps(() => {
    var operation = 1, endings = ""
    loop {
      write_file("a.dump", sevens())
      write_file("a.index", "old")
      result =
        interrupt("index a.dump a.index {options}", operation, () => change.make()) else break
      answer = run_command("lookup a.dump 2 7 --index a.index")
      if result.exit_code != 0 {
        expect result.exit_code == 2 and result.stdout == "" and result.stderr.contains("changed")
        expect read_file_bytes("a.index") == "old".bytes
        endings.add("x")
      } else if answer == out_of_date {
        endings.add(">")
      } else {
        expect answer == run_command("lookup a.dump 2 7 --walk {options}")
        endings.add("<")
      }

      operation += 1
    }

    // A change is only let through before the dump is opened, or once the new index is written.
    expect endings.trim_chars("<").trim_chars(">").bytes.all(ending => ending == 'x')
    expect endings.count("<") <= 2 and endings.count("x") > endings.count(">")
  })
}

test "the dump isn't replaced, whenever the index's name becomes a link to it" with scenarios {
  with_dumps(() => {
    write_file("a.dump", sevens())
    var operation = 1
    loop {
      on_disk(() => io.remove("a.index"))
      _ = interrupt("index a.dump a.index", operation, () => on_disk(() => {
        io.remove("a.index")
        file_details.make_symlink("a.dump", "a.index")
      })) else break

      expect read_file_bytes("a.dump") == sevens()
      operation += 1
    }

    expect operation > 10
  })
}

const read_index = "lookup a.dump 2 7 16 --index a.index"

test "index saves all or nothing, and leaves the dump alone, whatever fails" with scenarios {
  has_index = each(true, false)
  with_index(() => {
    if not has_index { on_disk(() => io.remove("a.index")) }
    scenarios.check_all_or_nothing("index a.dump a.index --length 20")
  })
}

test "on a full disk, index exits with 3, lists nothing and leaves the old index" with scenarios {
  with_index(() => {
    saved = read_file_bytes("a.index") else panic("it was saved")
    free_bytes = each(0..saved.size)
    scenarios.main_host().edit_disk(disk => disk.free_bytes = free_bytes)
    result = run_command("index a.dump a.index --length 47")
    expect (result.exit_code, result.stdout) == (3, "")
    expect result.stderr.contains("notes: the index can't be written")
    expect read_file_bytes("a.index") == saved
    on_disk(() => expect io.list_names(".").filter(name => name.contains("index")) == ["a.index"])
  })
}

test "an index can be saved during a lookup from it, or during another save" with scenarios {
  (first, second) = each(
    (read_index, "index a.dump a.index --length 20"),
    ("index a.dump a.index --length 20", read_index),
    ("index a.dump a.index --length 20", "index a.dump a.index --offset 12"),
  )

  with_index(() => scenarios.check_concurrent(first, second))
}

// The simulated clock stands still, so every lookup here is too quick to measure.
fn untimed_summary(heading: Str, types: Str) -> Text {
  """
    {heading}
      types    {types}
      build     0.00 ns once, for the index
      walk     too quick for the clock to measure
      index    too quick for the clock to measure
      speedup  the difference can't be told from noise, as a lookup is too quick to measure


    """
}

test "bench goes from the smallest dump to the largest, and skips folders" with scenarios {
  with_dumps(() => {
    write_file("dumps/a", note(1, "") + note(1, "") + note(2, "") + header(3, 1))
    write_file("dumps/b", "")
    write_file("dumps/old/c", note(1, ""))
    stdout = not_timed("b: 0 B, 0 notes")
      + untimed_summary("a: 32 B, 3 notes, then a truncated one at offset 24", "1, 2, 0")
    expect run_command("bench dumps")
      == CommandResult { stdout, stderr: "notes: skipped old: not a regular file\n" }
  })
}

test "bench takes the types and the section's place, and goes on past a bad dump" with scenarios {
  with_dumps(() => {
    write_file("dumps/a", "x")
    write_file("dumps/b", concat(["head", note(1, ""), "tail"]))
    expect run_command("bench dumps --offset 4 --length 8 --type 7 --type 1") == CommandResult {
      exit_code: 2,
      stdout: untimed_summary("b: 8 B, 1 note", "7, 1"),
      stderr: "notes: \"dumps/a\": the section doesn't fit in this 1-byte dump\n",
    }
  })
}

fn not_timed(heading: Str) -> Text { "{heading}\n  not timed: there is no whole note\n\n" }

test "bench doesn't time a dump whose first note is truncated" with scenarios {
  with_dumps(() => {
    write_file("d/bad.dump", header(1, 100) + "abcd")
    stdout = not_timed("bad.dump: 12 B, 0 notes, then a truncated one at offset 0")
    expect run_command("bench d --time 10ms") == CommandResult { stdout }
  })
}

test "nor one that's empty or ends inside its first header, with or without --type" with scenarios {
  types = each("", "--type 1 --type 2")
  with_dumps(() => {
    write_file("d/a.dump", header(2, 127) + header(1, 3) + "abc\0")
    write_file("d/b.dump", "abc")
    write_file("d/c.dump", "")
    stdout = not_timed("c.dump: 0 B, 0 notes")
      + not_timed("b.dump: 3 B, 0 notes, then a truncated one at offset 0")
      + not_timed("a.dump: 20 B, 0 notes, then a truncated one at offset 0")
    expect run_command("bench d {types} --time 10ms") == CommandResult { stdout }
  })
}

test "nor a section with no whole note in a dump that has some" with scenarios {
  with_dumps(() => {
    write_file("d/a.dump", note(1, "abc") + note(2, "defgh"))
    write_file("d/short.dump", note(1, "abc"))
    expect run_command("bench d --offset 12 --length 12 --time 10ms") == CommandResult {
      exit_code: 2,
      stdout: not_timed("a.dump: 12 B, 0 notes, then a truncated one at offset 0"),
      stderr: "notes: \"d/short.dump\": the section doesn't fit in this 12-byte dump\n",
    }
  })
}

test "bench skips indexes, and a folder with only those has no dumps" with scenarios {
  with_dumps(() => {
    write_file("d/a.index", sevens())
    stderr = "notes: skipped a.index: an index\n"
    expect run_command("bench d --time 10ms")
      == CommandResult { exit_code: 2, stderr: "{stderr}notes: the folder has no dumps\n" }

    name = each("a.dump", "a.index.dump", "index")
    write_file("d/{name}", "abc")
    stdout = not_timed("{name}: 3 B, 0 notes, then a truncated one at offset 0")
    expect run_command("bench d --time 10ms") == CommandResult { stdout, stderr }
  })
}

test "a section is timed just if it has a whole note" (plan: Plan) with scenarios {
  types = each("", "--type 5")
  has_whole_note = Kind.all.any(kind => not plan.expected(kind).notes.is_empty())
  with_dumps(() => {
    write_file("d/a", plan.section())
    result = run_command("bench d {types} --time 10ms")
    heading = result.stdout.lines()[0]
    stdout = if has_whole_note {
      untimed_summary(heading, result.stdout.lines()[1].trim_prefix("  types    "))
    } else {
      not_timed(heading)
    }

    expect result == CommandResult { stdout }
  })
}

// It loses a section's last eight bytes if they're a note of type 13, or the header of one.
fn faulty_index(section: [u8]) -> Index {
  Index(if section.le32(section.size - 8) == 13 { section[..section.size - 8] } else { section })
}

fn with_faulty_index(scene: fn()) {
  scenarios.run(() => main_with(faulty_index), autostart: false, scene)
}

test "bench gives no timing for a dump on which the lookups disagree, goes on, and exits with 4"
    with scenarios {
  // The index loses a note of a type that's listed, or else the truncated note.
  (ending, named_type) = each((note(13, ""), 13), (header(13, 1), 1))
  with_faulty_index(() => {
    write_file("dumps/a", note(1, ""))
    write_file("dumps/b", note(1, "") + ending)
    write_file("dumps/c", note(1, "").repeat(3))
    expect run_command("bench dumps --type 1 --type 13") == CommandResult {
      exit_code: 4,
      stdout: untimed_summary("a: 8 B, 1 note", "1, 13")
        + untimed_summary("c: 24 B, 3 notes", "1, 13"),
      stderr: "notes: b: not timed: the walk and the index disagree on type {named_type}\n",
    }
  })
}

test "the lookups are compared even in a section with no whole note" with scenarios {
  (types, named_type) = each(("", 0), ("--type 1", 1))
  with_faulty_index(() => {
    write_file("dumps/a", header(13, 1))
    expect run_command("bench dumps {types}") == CommandResult {
      exit_code: 4,
      stderr: "notes: a: not timed: the walk and the index disagree on type {named_type}\n",
    }
  })
}

test "bench exits with 4 even if it also met a dump that it couldn't read" with scenarios {
  with_faulty_index(() => {
    write_file("dumps/a", "x")
    write_file("dumps/b", note(13, "") + note(13, ""))
    expect run_command("bench dumps --length 16") == CommandResult {
      exit_code: 4,
      stderr: "notes: \"dumps/a\": the section doesn't fit in this 1-byte dump\n"
        + "notes: b: not timed: the walk and the index disagree on type 13\n",
    }
  })
}

test "or if it meets that dump afterward" with scenarios {
  with_faulty_index(() => {
    write_file("dumps/a", note(13, "") + note(13, ""))
    write_file("dumps/b", note(1, "").repeat(3))
    scenarios.main_host()
      .run_function(() => file_details.chmod("dumps/b", 0) catch e { panic("{e}") })
    expect run_command("bench dumps") == CommandResult {
      exit_code: 4,
      stderr: "notes: a: not timed: the walk and the index disagree on type 13\n"
        + "notes: \"dumps/b\": access is denied\n",
    }
  })
}

test "bench refuses a missing folder, one with no dumps, and too short a time" with scenarios {
  with_dumps(() => {
    write_file("dumps/old/a", "")
    expect run_command("bench x")
      == CommandResult { exit_code: 2, stderr: "notes: \"x\": no such file or folder\n" }
    expect run_command("bench dumps") == CommandResult {
      exit_code: 2,
      stderr: "notes: skipped old: not a regular file\nnotes: the folder has no dumps\n",
    }

    expect run_command("bench dumps/old --time 0s").exit_code == 2
    expect run_command("bench dumps/old --time 9ms").exit_code == 2
    expect run_command("bench dumps/old --time 10ms").exit_code == 0
  })
}

test "a reader that goes away ends the tool with 141" with scenarios {
  with_dumps(() => {
    process = start_command("lookup whole 1")
    process.close_output()
    expect process.wait_for_exit(1m) == 141
  })
}
