import ./notes { walk }

fn section_of(size: Size) -> List<u8> {
  var section = List<u8>()
  write_section(size, bytes => section.extend(bytes))
  section
}

test "a sample has the size that was asked for, and isn't truncated" {
  for size in 0..600 {
    section = section_of(size)
    expect section.size == if size < 8 { 0 } else { size - size % 4 }
    expect walk(section, 1).truncated_at is none
  }
}

test "a sample has common types and rare ones, and is the same each time" {
  section = section_of(100_000)
  expect walk(section, 1).notes.size > 3 * walk(section, 40).notes.size > 0
  expect section == section_of(100_000)
}
