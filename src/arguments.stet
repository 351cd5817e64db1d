// Numbers as they're written on the command line.
import settings

pub data NoteType { number: u32 }

NoteType is Shown {
  fn text(self) -> Text { "{@number}" }
}

pub NoteType is FromText {
  misfit = "must be a 32-bit number, such as 7 or 0x46494c45"

  fn read(text: Str) -> NoteType? { NoteType { number: try u32.of(try parse_number(text)) } }
}

pub data ByteCount { bytes: Size }

ByteCount is Shown {
  fn text(self) -> Text { "{@bytes}" }
}

pub ByteCount is FromText {
  misfit = "must be a number of bytes, such as 4096, 0x1000 or 64M"

  fn read(text: Str) -> ByteCount? {
    bytes = try (parse_number(text) else settings.SizeBase.binary.parse_size(text))
    ByteCount { bytes: try Size.of(bytes) }
  }
}

pub data NoteCount { count: Size }

NoteCount is Shown {
  fn text(self) -> Text { "{@count}" }
}

pub NoteCount is FromText {
  misfit = "must be a whole number of at least 1"

  // A number that's too large for a Size asks for every note, just as the largest Size does.
  fn read(text: Str) -> NoteCount? {
    (digits, radix) = split_radix(text)
    count = try digits.parse_size_clamped(radix)
    if count == 0 { none } else { NoteCount { count } }
  }
}

fn parse_number(text: Str) -> Int? {
  (digits, radix) = split_radix(text)
  digits.parse_digits(radix)
}

// A number is decimal, or hexadecimal after 0x.
fn split_radix(text: Str) -> (Str, Int) {
  if text.strip_prefix("0x") is some(digits) { (digits, 16) } else { (text, 10) }
}

test "a type is decimal or hexadecimal, and fits in 32 bits" {
  expect NoteType.read("10") == NoteType { number: 10 }
  expect NoteType.read("0xffffFFFF") == NoteType { number: 0xffff_ffff }
  expect NoteType.read(each("", "0x", "-1", "ff", "4294967296", "0x100000000")) is none
}

test "a number of bytes may be hexadecimal, or have a unit" {
  expect ByteCount.read(each("4096", "0x1000", "4K", "4KiB")) == ByteCount { bytes: 4096 }
  expect ByteCount.read(each("", "-1", "0.5", "0x1K", "9223372036854775807")) is none
}

test "a count of notes is a whole number from 1 up, however large" {
  expect NoteCount.read("1") == NoteCount { count: 1 }
  expect NoteCount.read(each("16", "0x10")) == NoteCount { count: 16 }
  expect NoteCount.read("9".repeat(30)) == NoteCount { count: Size.largest() }
  expect NoteCount.read(each("", "0", "0x0", "-1", "1.5", "1K", "few")) is none
}
