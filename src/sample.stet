// Makes up notes sections for the benchmark to run on.
import random
import ./notes { header_size, stride }

const type_count = 64
const max_payload = 256

// Passes `add` a section of whole notes, of `size` bytes rounded down to a multiple of four. It's
// empty if no header fits. The same size always gives the same section.
pub fn write_section<E>(size: Size, add: fn([u8]) fails E) {
  var rng = random.new(size), bytes = List<u8>(), room = size / 4 * 4
  while room >= header_size {
    var length = u32(rng.between(0, max_payload))

    // The last note takes all the room that's left.
    if room - stride(length) < header_size { length = u32(room - header_size) }

    // Low types are common and high ones are rare, much as a dump has many threads and one process.
    note_type = 1 + rng.below(1 + rng.below(type_count))

    bytes.clear()
    bytes.put_le32(u32(note_type))
    bytes.put_le32(length)
    bytes.append(rng.bytes(length))
    bytes.grow_to(stride(length), 0)
    add(bytes)
    room -= bytes.size
  }
}
