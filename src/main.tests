// These tests run the real main on a simulated machine.
import server/scenarios { CommandResult, run_command, start_command, write_file }
import ./fixtures { header, note }

// Runs a test's commands on a machine that has one whole dump, and one that's truncated.
fn with_dumps(scene: fn()) {
  scenarios.run(main, autostart: false, () => {
    whole = note(1, "abc") + note(16, "") + note(1, "hello")
    write_file("whole", whole)
    write_file("cut", whole + header(2, 99) + note(1, "lost"))
    scene()
  })
}

const ones =
  "type=1 offset=0 length=3 payload=616263\ntype=1 offset=20 length=5 payload=68656c6c6f\n"

test "lookup prints the notes of each type, in the order that the types were given" with scenarios {
  lookup = each("lookup", "lookup --walk")
  with_dumps(() => {
    expect run_command("{lookup} whole 0x10 5 1")
      == CommandResult { stdout: "type=16 offset=12 length=0 payload=\n{ones}" }
    expect run_command("{lookup} whole 5") == CommandResult {}
  })
}

test "lookup prints the notes before a truncated one, and reports its offset" with scenarios {
  lookup = each("lookup", "lookup --walk")
  with_dumps(() => {
    stderr = "notes: the note at offset 36 runs past the end of the section\n"
    expect run_command("{lookup} cut 1 2") == CommandResult { exit_code: 1, stdout: ones, stderr }
  })
}

test "lookup prints all of a long payload" with scenarios {
  with_dumps(() => {
    write_file("long", note(1, "a".repeat(70_001)))
    expect run_command("lookup long 1").stdout
      == "type=1 offset=0 length=70001 payload={"61".repeat(70_001)}\n"
  })
}

test "--offset and --length say where the section is, and nothing beyond it is read"
    with scenarios {
  with_dumps(() => {
    write_file("inside", concat(["xyz", note(1, "abc"), note(1, "secret")]))
    stdout = "type=1 offset=0 length=3 payload=616263\n"
    expect run_command("lookup inside 1 --offset 3 --length 12") == CommandResult { stdout }

    stderr = "notes: the note at offset 12 runs past the end of the section\n"
    expect run_command("lookup inside 1 --offset 3 --length 25")
      == CommandResult { exit_code: 1, stdout, stderr }

    expect run_command("lookup inside 1 --offset 15").stdout
      == "type=1 offset=0 length=6 payload=736563726574\n"
    expect run_command("lookup inside 1 --offset 31") == CommandResult {}
  })
}

test "a section that doesn't fit in the dump is refused" with scenarios {
  extent = each("--offset 37", "--length 37", "--offset 1 --length 36", "--length 1000T")
  with_dumps(() => {
    stderr = "notes: \"whole\": the section doesn't fit in the dump's 36 bytes\n"
    expect run_command("lookup whole 1 {extent}") == CommandResult { exit_code: 2, stderr }
  })
}

test "lookup refuses a missing dump, and a bad or missing type" with scenarios {
  with_dumps(() => {
    expect run_command("lookup x 1")
      == CommandResult { exit_code: 2, stderr: "notes: \"x\": no such file or folder\n" }
    expect run_command("lookup whole 4294967296").exit_code == 2
    expect run_command("lookup whole").exit_code == 2
  })
}

test "a reader that goes away ends the tool with 141" with scenarios {
  with_dumps(() => {
    process = start_command("lookup whole 1")
    process.close_output()
    expect process.wait_for_exit(1m) == 141
  })
}
