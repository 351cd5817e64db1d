// Prints the notes of some types, by the walk or by an index.
import ./index { Index }
import ./listing { Answer, listing, write_notes }
import ./notes { first_truncated, walk }
import ./output { Output }

pub fn print_from_memory(section: [u8], types: [u32], walks: Bool, take output: Output) -> Answer {
  require types.size > 0
  proved require output.written == []
  claim if succeeds {
    result.output.is_shown == output.is_shown and result.is_right(section, types)
  }

  index: Index? = if walks { none } else { Index(section) }
  var answer = Answer { output, truncated_at: none }
  for i, wanted in types {
    invariant answer.output.written == listing(section, types[..i])
    invariant i == 0 or answer.truncated_at == first_truncated(section, 0)

    found = index?.lookup(wanted) else walk(section, wanted)
    write_notes(section, wanted, found.notes, edit answer.output)
    answer.truncated_at = found.truncated_at
  }

  answer
}
