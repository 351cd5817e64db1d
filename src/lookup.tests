import io
import system { FakeDisk, FakeStdout }
import ./dump { Extent, load_section }
import ./fixtures { Kind, Plan, first_listing }

with Fs, Disk, FileInfo, FileControl = FakeDisk.new()
with Stdout, Console = FakeStdout.new()

test "in memory, it prints each type's first notes, and still finds the truncated one" (
  plan: Plan,
  kinds: [Kind; 3],
  walks: Bool,
  limit: u8,
) {
  io.save("dump", plan.section())
  section = load_section("dump", Extent { offset: 0, length: none })
  types = kinds.map(kind => kind.note_type)
  expect print_notes(section, types, walks, 1 + limit % 6).truncated_at
    == plan.expected(:one).truncated_at
  expect Stdout.out == first_listing(plan.section(), types, 1 + limit % 6).bytes
}
