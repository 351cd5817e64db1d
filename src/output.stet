// Where a lookup's lines go.
import crc
import io

pub unique type Output {
  is_shown: Bool,
  pub readonly checksum: u64 = 0,  // Of all that was written or marked, in order.
}

pub fn Output.stdout() -> Output { Output { is_shown: true } }

// One that prints nothing, and only works out its checksum.
pub fn Output.hidden() -> Output { Output { is_shown: false } }

pub fn Output.write(edit self, text: [u8]) {
  @checksum = crc.crc64(@checksum, text)
  if @is_shown and not text.is_empty() { io.write_stdout(text) }
}

// Makes the checksum depend on an offset that isn't printed.
pub fn Output.mark(edit self, offset: Size) {
  @checksum = crc.crc64(@checksum, u64(offset).le_bytes())
}
