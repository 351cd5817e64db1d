// Prints the notes of some types, by the walk or by an index.
import ./dump { Section }
import ./file_lookup
import ./index { Index }
import ./listing { Answer, listing, write_notes }
import ./notes { first_truncated, walk }
import ./output { Output }

// Only a section that's in memory can be walked.
pub fn print_notes(section: Section, types: [u32], walks: Bool) -> Answer {
  require types.size > 0, not walks or section is :in_memory(_, _)

  // However it's looked up, it writes just the walk's notes, and returns the walk's truncated note.
  claim every bytes: List<u8> {
    if succeeds and section.holds(bytes) { result.is_right(bytes, types) }
  }

  // What it writes is what's printed, since nothing but the answer's output can print.
  claim if succeeds { result.output.is_shown }
  claim Output.stdout.calls.size <= 1
  claim never uses Stdout except [Output.write]

  output = Output.stdout()
  match section {
    :in_memory(bytes, _) => print_from_memory(bytes, types, walks, output)
    :in_file(file) => file_lookup.print_notes(file, types, output)
  }
}

fn print_from_memory(section: [u8], types: [u32], walks: Bool, take output: Output) -> Answer {
  require types.size > 0
  proved require output.written == []
  claim if succeeds {
    result.output.is_shown == output.is_shown and result.is_right(section, types)
  }

  index: Index? = if walks { none } else { Index(section) }
  var answer = Answer { output, truncated_at: none }
  for i, wanted in types {
    invariant i == 0 or answer.truncated_at == first_truncated(section, 0)

    found = index?.lookup(wanted) else walk(section, wanted)
    write_notes(section, wanted, found.notes, edit answer.output)
    answer.truncated_at = found.truncated_at
  }

  answer
}
