import system { FakeStdout }
import ./fixtures { Kind, Plan, note, plain_listing }
import ./notes { walk }

with Stdout, Console = FakeStdout.new()

fn expect_plain_listing(section: [u8], wanted: u32) {
  found = walk(section, wanted).notes
  var output = Output.stdout()
  write_notes(section, wanted, found, edit output)
  expect Stdout.out == plain_listing(section, wanted, found).bytes
}

test "notes are listed as they would be one at a time" (plan: Plan, wanted: Kind) {
  expect_plain_listing(plan.section(), wanted.note_type)
}

test "so are more than fit in one write" {
  expect_plain_listing(note(1, "").repeat(2000) + note(1, "a".repeat(70_001)) + note(1, "b"), 1)
}
