import ./fixtures { encode_pages }

fn decode_all(format: Format, bytes: [u8]) -> List<Entry>? {
  var entries = List<Entry>()
  for at in 0..bytes.size by format.page_size {
    page = bytes[at..].first_items(format.page_size)
    entries.append(try format.decode(at / format.page_size, page))
  }

  entries
}

const huge = Format { page_size: 40, section_size: 1 << 56, key: 7 }

test "entries read back" (notes: List<(u32, u32, u32)>, few_types: Bool, page_size: u8) {
  var entries = List<Entry>(), offset = 0
  for (number, gap, length) in notes {
    note_type = if few_types { number % 3 } else { number }
    entries.push(Entry { offset: offset + gap, note_type, length })
    offset += Int(gap) + 8 + length
  }

  entries.sort_by(entry => entry.note_type)
  format = Format { page_size: 27 + Int(page_size), section_size: offset, key: 7 }
  expect decode_all(format, encode_pages(format, entries)) == entries
}

test "so do the largest numbers, in the smallest pages" {
  entries = [
    Entry { offset: (1 << 56) - 8, note_type: 0, length: 0 },
    Entry { offset: 1 << 55, note_type: 0xffff_ffff, length: 0xffff_ffff },
  ]

  format = Format { ..huge, page_size: each(27..=50) }
  expect decode_all(format, encode_pages(format, entries)) == entries
}

fn two_pages() -> List<u8> {
  encode_pages(huge, List.filled_by(10, i => Entry { offset: 12 * i, note_type: 1, length: 3 }))
}

test "a page with any bit flipped is refused" {
  var bytes = two_pages()
  edit byte = bytes[each(0..bytes.size)]
  byte = byte ^ (u8(1) << each(0..8))
  expect decode_all(huge, bytes) is none
}

test "so is one that's cut short, blank, out of place or from another list" {
  page = two_pages()[..40]
  expect huge.decode(0, page) is not none
  expect huge.decode(0, page[..each(0..40)]) is none
  expect huge.decode(0, [0; 40]) is none
  expect huge.decode(1, page) is none
  expect Format { ..huge, key: 8 }.decode(0, page) is none
}

test "a forged page can't give a note beyond the section" (body: List<u8>, section_size: u16) {
  format = Format { ..huge, section_size }
  entries = format.decode(0, concat([format.checksum(0, body).le_bytes(), body])) else return
  expect entries.all(entry => entry.offset + 8 + entry.length <= section_size)
}

test "a note may end just where the section does" {
  page = encode_pages(huge, [Entry { offset: 4, note_type: 1, length: 3 }])
  expect Format { ..huge, section_size: 15 }.decode(0, page) is not none
  expect Format { ..huge, section_size: 14 }.decode(0, page) is none
}
