import ./fixtures { header, note }

fn index_of_types(types: [u32]) -> Index { Index(types.flat_map(note_type => note(note_type, ""))) }

test "the typical types are the commonest, a middling one, the rarest and an absent one" {
  expect typical_types(index_of_types([9, 0, 0, 1, 1, 1])) == [1, 0, 9, 2]
  expect typical_types(index_of_types([5, 5])) == [5, 0]
  expect typical_types(index_of_types([])) == [0]
}

test "lookups that agree are timed, even in a truncated section" {
  section = note(1, "a") + header(2, 9)
  timings = time_lookups(section, Index(section), [1, 2], 1ms)
  expect timings?.walk.name == "walk" and timings?.index.name == "index"
}

// An index of some other section stands in for one that's wrong.
test "lookups that find different notes aren't timed" {
  wrong = Index(note(1, "a") + note(2, "bb"))
  expect time_lookups(note(1, "a") + note(2, "b"), wrong, [1, 2], 1ms) fails Disagreement {
    note_type: 2,
  }
}

test "lookups that stop at different notes aren't timed" {
  wrong = Index(note(2, "") + header(2, 9))
  expect time_lookups(header(2, 9), wrong, [1], 1ms) fails Disagreement { note_type: 1 }
}

test "the first of several types that they disagree on is the one that's named" {
  wrong = Index(note(1, "") + note(2, "") + note(3, ""))
  expect time_lookups(note(1, ""), wrong, [1, 3, 2], 1ms) fails Disagreement { note_type: 3 }
}

// Each reading takes a nanosecond, and otherwise it only moves when a test moves it.
shared type ManualClock { now: Int = 0 }

ManualClock is FineClock {
  fn nanos(edit self) -> Int {
    @now += 1
    @now
  }
}

// The claims of time_lookups rest on this.
test "the library doesn't count the first round" with FineClock = ManualClock {} {
  inputs = timing.inputs([1])
  var cost = 1_000_000
  report = timing.run(timing.Options { time_per_case: 1ms, rounds: 10 }, (edit bench) => {
    bench.time("case", inputs, input => {
      FineClock.now += cost
      input
    })

    cost = 10_000
  })

  expect report.cases[0].samples_ns.all(sample => 10_000.0 <= sample < 10_010.0)
}

// Timings.new rests on this.
test "a case that runs out of time has the first rounds" with FineClock = ManualClock {} {
  inputs = timing.inputs([1])
  var round = 0
  report = timing.run(timing.Options { time_per_case: 10ms }, (edit bench) => {
    for (name, cost) in [("slow", 10_000_000), ("quick", 10_000)] {
      bench.time(name, inputs, input => {
        FineClock.now += cost + 100 * round
        input
      })
    }

    round += 1
  })

  expect report.cases.map(case => case.samples_ns.size) == [6, 100]
  for i, slow in report.cases[0].samples_ns {
    expect (slow - report.cases[1].samples_ns[i] - 9_990_000.0).abs() < 10.0
  }
}
