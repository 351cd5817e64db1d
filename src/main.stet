// The notes command: its arguments, its output and its exit codes.
import cli
import io
import ./arguments { ByteCount, NoteType }
import ./dump { Extent, read_section }
import ./index { Index }
import ./listing
import ./notes
import ./sample

const exit_truncated: u8 = 1
const exit_bad_input: u8 = 2
const exit_output_lost: u8 = 3

// Looks up notes in the notes section of a crash dump.
type Command =
  | lookup(dump: cli.File, types: NoteTypes, Lookup)  // print the notes of each type
  | sample(size: ByteCount)  // write a made-up dump of this size to standard output

data Lookup {
  offset: ByteCount = ByteCount { bytes: 0 },  // where the notes section starts in the dump
  length: ByteCount?,  // how long the section is, if it ends before the dump does
  walk: Bool,  // walk every note for each type, and build no index
}

Command is cli.Cli
Lookup is cli.Cli

type NoteTypes = List<NoteType> where it.size > 0

fn lookup(path: Path, types: [NoteType], options: Lookup) -> u8 {
  extent = Extent { offset: options.offset.bytes, length: options.length?.bytes }
  section = read_section(path, extent) catch e { return io.report(exit_bad_input, "notes: {e}") }
  index: Index? = if options.walk { none } else { Index(section) }

  var truncated_at: Size? = none
  io.with_stdout(add => {
    for wanted in types {
      found = index?.lookup(wanted.number) else notes.walk(section, wanted.number)
      listing.write_notes(section, wanted.number, found.notes, add)
      truncated_at = found.truncated_at
    }
  })

  offset = truncated_at else return 0
  io.report(exit_truncated, "notes: the note at offset {offset} runs past the end of the section")
}

fn run(command: Command) -> u8 {
  match command {
    :lookup(file, types, options) => lookup(file.path(), types, options)
    :sample(size) => {
      io.with_stdout(add => sample.write_section(size.bytes, add))
      0
    }
  }
}

fn main() -> u8 {
  command = cli.read<Command>("notes") catch e { return cli.report(e) }
  run(command) catch e {
    io.report(exit_output_lost, "notes: the output is incomplete: {e}")
  }
}
