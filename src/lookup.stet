// Prints the notes of some types, by the walk or by an index.
import ./dump { Section }
import ./file_lookup
import ./index { Index }
import ./listing { Answer, listing, write_notes }
import ./notes { find_truncated, first_truncated, walk_first }
import ./output { Output }

// Prints up to `limit` notes of each type. Only a section that's in memory can be walked.
pub fn print_notes(section: Section, types: [u32], walks: Bool, limit: Size) -> Answer {
  require types.size > 0, not walks or section is :in_memory(_, _)

  // However it's looked up, it writes just the walk's first notes of each type, and returns the
  // walk's truncated note, even if that comes after them all.
  claim every bytes: List<u8> {
    if succeeds and section.holds(bytes) { result.is_right(bytes, types, limit) }
  }

  // What it writes is what's printed, since nothing but the answer's output can print.
  claim if succeeds { result.output.is_shown }
  claim Output.stdout.calls.size <= 1
  claim never uses Stdout except [Output.write]

  output = Output.stdout()
  match section {
    :in_memory(bytes, _) => print_from_memory(bytes, types, walks, limit, output)
    :in_file(file) => file_lookup.print_notes(file, types, output, limit: limit)
  }
}

fn print_from_memory(
  section: [u8],
  types: [u32],
  walks: Bool,
  limit: Size,
  take output: Output,
) -> Answer {
  require types.size > 0
  proved require output.written == []
  claim if succeeds {
    result.output.is_shown == output.is_shown and result.is_right(section, types, limit)
  }

  var printed = output
  if not walks {
    index = Index(section)
    for wanted in types {
      write_notes(section, wanted, index.lookup_first(wanted, limit), edit printed)
    }

    return Answer { output: printed, truncated_at: index.truncated_at }
  }

  var furthest: Size = 0
  for wanted in types {
    invariant first_truncated(section, furthest) == first_truncated(section, 0)

    (found, stop) = walk_first(section, wanted, limit)
    write_notes(section, wanted, found, edit printed)
    furthest = max(furthest, stop)
  }

  Answer { output: printed, truncated_at: find_truncated(section, furthest) }
}
