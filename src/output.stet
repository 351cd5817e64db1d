// Where a lookup's lines go.
import crc
import io

// A claim can't follow what several cores print. So they hand this on from one to the next, and it
// remembers for them. It's unique, so that no copy can print behind its back.
pub unique type Output {
  pub readonly is_shown: Bool,
  pub readonly written: ProofOnly<List<u8>> = proof_only([]),
  pub readonly checksum: u64 = 0,  // Of all that was written or marked, in order.
}
  // Each method prints just what it adds to `written`, or nothing if the output is hidden. So one
  // that's still shown has printed all that was written to it, and no more.
  claim every method {
    if succeeds and old @is_shown {
      @is_shown and io.printed() is some(text) and @written == old @written + text
    } else {
      not @is_shown and (old @is_shown or io.printed() is some([]))
    }
  }

pub fn Output.stdout() -> Output {
  claim result.is_shown and result.written == []

  Output { is_shown: true }
}

// One that prints nothing, and only works out its checksum.
pub fn Output.hidden() -> Output {
  claim not result.is_shown and result.written == []

  Output { is_shown: false }
}

pub fn Output.write(edit self, text: [u8]) {
  claim if succeeds { @written == old @written + text }

  @checksum = crc.crc64(@checksum, text)
  if @is_shown and not text.is_empty() {
    io.write_stdout(text) catch e {
      @is_shown = false  // Nothing may follow a gap.
      fail e
    }
  }

  @written = proof_only(@written + text)
}

// Makes the checksum depend on an offset that isn't printed.
pub fn Output.mark(edit self, offset: Size) {
  claim @written == old @written

  @checksum = crc.crc64(@checksum, u64(offset).le_bytes())
}
