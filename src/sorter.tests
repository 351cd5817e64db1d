import system { FakeDisk }

with Fs, Disk, FileInfo, FileControl = FakeDisk.new()

fn sorter_with(entries: [Entry], page_size: Int, run_size: Size) -> Sorter {
  var sorter = Sorter("a.index", Format { page_size, section_size: 1 << 20, key: 0 }, run_size)
  for entry in entries { sorter.add(entry) }
  sorter
}

fn entries_of(types: [u32]) -> List<Entry> {
  List.filled_by(types.size, i => Entry { offset: 12 * i, note_type: types[i], length: u32(i % 5) })
}

test "notes come out by type, and then in the section's order" (
  types: List<u32>,
  few_types: Bool,
  page_size: u8,
  run_size: u8,
) {
  entries = entries_of(types.map(number => if few_types { number % 3 } else { number }))
  sorted = sorter_with(entries, 27 + page_size % 32, 1 + run_size % 16).finish()

  // They can be gone through more than once.
  for _ in 0..2 {
    var merged = List<Entry>()
    sorted.each(entry => merged.push(entry))
    expect merged == entries.sorted_by(entry => (entry.note_type, entry.offset))
  }
}

test "no more than a run is held in memory, and the scratch file has no name" {
  Fs.files["a.index"] = copy "old".bytes
  sorter = sorter_with(entries_of([1; 103]), 40, 10)
  expect sorter.pending.size == 3
  expect io.list_names(".") == ["a.index"] and io.read("a.index") == "old".bytes
}

test "a full disk is reported under the index's name" {
  Fs.free_bytes = 20
  expect sorter_with(entries_of([1; 103]), 40, 10) fails io.Error {
    path: "a.index",
    reason: :full,
    ..,
  }
}
