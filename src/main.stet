// The notes command: its arguments, its output and its exit codes.
import cli
import io
import ./arguments { ByteCount, NoteCount, NoteType }
import ./bench
import ./dump { Extent, Section, read_section }
import ./index { Index }
import ./index_file
import ./indexing { NotSaved }
import ./lookup
import ./notes { first_truncated, no_limit }
import ./page_file { Unusable }
import ./sample
import ./saved_lookup { Refusal }
import ./summary { Summary }

// A summary shows the times that were just taken, and lists the types that they were taken for.
claim before Summary.lines(summary) {
  last bench.time_lookups(_, _, types, _) returned timings
    and types == summary.types
    and identical(timings, summary.timings)
}

// A throughput counts the bytes before the first truncated note of the section that was timed.
claim before summary.case_text(_, counted) {
  last bench.time_lookups(section, _, _, _) returned _
    and counted == (first_truncated(section, 0) else section.size)
}

// Only `index` writes to a file.
claim never uses files except [files.read, index_dump]

const exit_truncated: u8 = 1
const exit_bad_input: u8 = 2
const exit_output_lost: u8 = 3
const exit_disagreed: u8 = 4
const exit_pipe_closed: u8 = 141  // As when SIGPIPE ends a program.

// Looks up notes in the notes section of a crash dump.
type Command =
  | lookup(dump: cli.File, types: NoteTypes, Lookup)  // print the notes of each type
  | index(dump: cli.File, index: cli.File, Indexing)  // save an index of every type, and list them
  | bench(folder: cli.File, Bench)  // time the walk against the index on each dump in a folder
  | sample(size: ByteCount)  // write a made-up dump of this size to standard output

data Lookup {
  offset: ByteCount?,  // where the notes section starts in the dump, if not at its start
  length: ByteCount?,  // how long the section is, if it ends before the dump does
  first: NoteCount?,   // print only the first N notes of each type
  walk: Bool,          // walk every note for each type, and build no index
  index: cli.File?,    // answer from this index, which `notes index` saved
}
  where index is none or (offset is none and length is none and not walk),
    "--index doesn't go with --offset, --length or --walk"

fn Lookup.limit(self) -> Size { @first?.count else no_limit }

data Indexing {
  offset: ByteCount = ByteCount { bytes: 0 },  // where the notes section starts in the dump
  length: ByteCount?,  // how long the section is, if it ends before the dump does
}

data Bench {
  offset: ByteCount = ByteCount { bytes: 0 },  // where the notes section starts in each dump
  length: ByteCount?,  // how long the section is, if it ends before the dump does
  types: List<NoteType>,  // a type to look up, in place of the typical ones
  time: BenchTime = 500ms,  // how long to time each of the two lookups on each dump
}

Command is cli.Cli

Lookup is cli.Cli {
  offset as "--offset BYTES",
  length as "--length BYTES",
  first as "--first N",
  index as "--index INDEX"
}

Indexing is cli.Cli { offset as "--offset BYTES", length as "--length BYTES" }

Bench is cli.Cli {
  offset as "--offset BYTES", length as "--length BYTES", types as "--type TYPE"
}

type NoteTypes = List<NoteType> where it.size > 0

// This is split into 100 rounds, and any shorter ones would mostly time the clock itself.
type BenchTime = Duration where it >= 10ms, "has to be at least 10ms"

fn lookup_dump(path: Path, types: NoteTypes, options: Lookup) -> u8 {
  // All that it prints comes from one lookup, of the types and to the limit that were given.
  claim never uses Stdout except [lookup.print_notes]
  claim lookup.print_notes.calls.size <= 1
  claim before lookup.print_notes(_, numbers, walks, limit) {
    numbers == types.map(wanted => wanted.number)
      and walks == options.walk
      and limit == (options.first?.count else no_limit)
  }

  // It exits with 0 or 1 only if that lookup finished. With 1, it reports the truncated note.
  claim if succeeds and result <= 1 { lookup.print_notes returned _ }
  claim if succeeds and result == 1 { report_truncated called }
  claim if succeeds {
    every lookup.print_notes(_, _, _, _) returned answer {
      result
        == if Section.outgrown_size failed _ {
          2
        } else if answer.truncated_at is none {
          0
        } else {
          1
        }
    }
  }

  claim before report_truncated(offset) {
    any lookup.print_notes returned answer { answer.truncated_at == offset }
  }

  // Nor does it exit with 0 or 1 without asking, after all is printed, whether the dump has grown.
  // It says so just if it has, and before any line about a truncated note.
  claim if succeeds and result <= 1 { Section.outgrown_size returned _ }
  claim before Section.outgrown_size(_, _) { lookup.print_notes returned _ }
  claim after Section.outgrown_size(_, _) returned some(size) { report_growth(size) called }
  claim before report_growth(size) {
    last Section.outgrown_size returned some(outgrown)
      and outgrown == size
      and not report_truncated called
  }

  extent = Extent { offset: options.offset?.bytes else 0, length: options.length?.bytes }
  numbers = types.map(wanted => wanted.number)
  answer = {
    section = open_dump(path, extent, options.walk)
    printed = lookup.print_notes(section, numbers, options.walk, options.limit())
    if section.outgrown_size(extent) is some(size) { report_growth(size) }
    printed
  } catch dump.Unreadable(e) {
    return io.report(exit_bad_input, "notes: {e}")
  }

  report_truncated(answer.truncated_at else return 0)
}

fn open_dump(path: Path, extent: Extent, walks: Bool) -> Section {
  if walks { return dump.load_section(path, extent) }
  dump.open_section(path, extent, dump.affordable_handles())
}

fn report_growth(size: Size) {
  Log.line("notes: the dump grew during the lookup, and only its first {size} bytes were read")
}

fn report_truncated(offset: Size) -> u8 {
  io.report(exit_truncated, "notes: the note at offset {offset} runs past the end of the section")
}

fn lookup_saved(path: Path, types: NoteTypes, index: Path, limit: Size) -> u8 {
  claim never uses files except [files.read]
  claim never uses Stdout except [saved_lookup.print_notes]

  // It exits with 0 or 1 only if the lookup finished. With 1, it reports the truncated note.
  claim if succeeds and result <= 1 { saved_lookup.print_notes returned _ }
  claim if succeeds and result == 1 { report_truncated called }
  claim if succeeds {
    every saved_lookup.print_notes(_, _, _, _, _, _) returned truncated_at {
      result == if truncated_at is none { 0 } else { 1 }
    }
  }

  claim before report_truncated(offset) {
    any saved_lookup.print_notes returned truncated_at { truncated_at == offset }
  }

  numbers = types.map(wanted => wanted.number)
  truncated_at = saved_lookup.print_notes(
    path,
    index_file.open(index),
    numbers,
    dump.affordable_handles(),
    limit: limit,
  ) catch failure {
    return match failure {
      Unusable(e) => io.report(exit_bad_input, "notes: the index can't be used: {e}")
      Refusal(:out_of_date) => io.report(exit_bad_input, "notes: the index is out of date")
      Refusal(:unreadable(e)) => io.report(exit_bad_input, "notes: {e}")
      io.Error(e) => fail e
    }
  }

  report_truncated(truncated_at else return 0)
}

fn index_dump(path: Path, index: Path, options: Indexing) -> u8 {
  claim never uses files except [files.read, indexing.save]
  claim before indexing.save(_, to, _) { to == index and index.display().ends_with(".index") }

  // Nothing is listed, and it doesn't exit with 0 or 1, unless the index was saved.
  claim never uses Stdout except [indexing.print_totals]
  claim before indexing.print_totals(_) { indexing.save returned _ }
  claim if succeeds and result <= 1 {
    indexing.save returned _ and indexing.print_totals returned _
  }

  if not is_index_name(index.display()) {
    return io.report(exit_bad_input, "notes: an index's name has to end in .index")
  }

  extent = Extent { offset: options.offset.bytes, length: options.length?.bytes }
  saved = indexing.save(dump.open_section_file(path, extent, 1), index) catch failure {
    return match failure {
      dump.Unreadable(e) => io.report(exit_bad_input, "notes: {e}")
      NotSaved(:would_replace_dump) =>
        io.report(exit_bad_input, "notes: the index would replace the dump")
      NotSaved(:unwritable(e)) =>
        io.report(exit_output_lost, "notes: the index can't be written: {e}")
    }
  }

  indexing.print_totals(saved.notes) catch Unusable(e) {
    return io.report(exit_output_lost, "notes: the output is incomplete: {e}")
  }

  report_truncated(saved.truncated_at else return 0)
}

// Goes from the smallest dump to the largest, and carries on past any that it can't time.
fn bench_folder(folder: Path, options: Bench, build_index: fn([u8]) -> Index) -> u8 {
  entries = io.list(folder) catch e { return io.report(exit_bad_input, "notes: {e}") }
  for entry in entries {
    if reason_to_skip(entry) is some(reason) { Log.line("notes: skipped {entry.name}: {reason}") }
  }

  dumps = entries.filter(entry => reason_to_skip(entry) is none).sorted_by(entry => entry.stat.size)
  if dumps.is_empty() {
    return io.report(exit_bad_input, "notes: the folder has no dumps")
  }

  var exit_code: u8 = 0
  for entry in dumps {
    summary = bench_dump(folder, entry.name, options, build_index) catch failure {
      code = match failure {
        dump.Unreadable(e) => io.report(exit_bad_input, "notes: {e}")
        bench.Disagreement(e) => io.report(exit_disagreed, "notes: {entry.name}: not timed: {e}")
      }

      exit_code = max(exit_code, code)
      continue
    }

    io.with_stdout(add => add("{summary.lines().join("\n")}\n\n"))
  }

  exit_code
}

fn reason_to_skip(entry: io.Entry) -> LogLine? {
  if entry.stat.kind is not :file { return "not a regular file" }
  if is_index_name(entry.name) { return "an index" }
  none
}

fn is_index_name(name: Str) -> Bool { name.ends_with(".index") }

fn bench_dump(folder: Path, name: Str, options: Bench, build_index: fn([u8]) -> Index) -> Summary {
  extent = Extent { offset: options.offset.bytes, length: options.length?.bytes }
  section = read_section("{folder}/{name}", extent)

  started = FineClock.nanos()
  index = build_index(section)
  build_ns = F64(FineClock.nanos() - started)

  chosen = options.types.map(wanted => wanted.number)
  types = if chosen.is_empty() { bench.typical_types(index) } else { chosen }
  Summary {
    name,
    section_size: section.size,
    note_count: index.tallies().sum(tally => tally.count),
    truncated_at: index.truncated_at,
    types,
    build_ns,
    timings: bench.time_lookups(section, index, types, options.time),
  }
}

fn run(command: Command, build_index: fn([u8]) -> Index) -> u8 {
  match command {
    :lookup(file, types, options) => {
      index = options.index else return lookup_dump(file.path(), types, options)
      lookup_saved(file.path(), types, index.path(), options.limit())
    }
    :index(file, index, options) => index_dump(file.path(), index.path(), options)
    :bench(folder, options) => bench_folder(folder.path(), options, build_index)
    :sample(size) => {
      io.with_stdout(add => sample.write_section(size.bytes, add))
      0
    }
  }
}

fn main() -> u8 { main_with(Index.new) }

// The real index never disagrees with the walk, so tests give `bench` a faulty one to build.
fn main_with(build_index: fn([u8]) -> Index) -> u8 {
  command = cli.read<Command>("notes") catch e { return cli.report(e) }
  run(command, build_index) catch e {
    if e.reason is :closed { return exit_pipe_closed }
    io.report(exit_output_lost, "notes: the output is incomplete: {e}")
  }
}
