// Numbers as they're written on the command line.

pub data NoteType { number: u32 }

NoteType is Shown {
  fn text(self) -> Text { "{@number}" }
}

pub NoteType is FromText {
  misfit = "must be a 32-bit number, such as 7 or 0x46494c45"

  fn read(text: Str) -> NoteType? { NoteType { number: try u32.of(try parse_number(text)) } }
}

// Reads a decimal number, or a hexadecimal one after 0x.
fn parse_number(text: Str) -> Int? {
  if text.strip_prefix("0x") is some(digits) { return digits.parse_digits(16) }
  text.parse_digits(10)
}

test "a type is decimal or hexadecimal, and fits in 32 bits" {
  expect NoteType.read("10") == NoteType { number: 10 }
  expect NoteType.read("0xffffFFFF") == NoteType { number: 0xffff_ffff }
  expect NoteType.read(each("", "0x", "-1", "ff", "4294967296", "0x100000000")) is none
}
