// A summary of these times for each round, in nanoseconds.
fn summary_of(walk: List<F64>, index: List<F64>) -> Summary {
  Summary {
    name: "a.dump",
    section_size: 1 << 20,
    note_count: 7500,
    truncated_at: none,
    types: [1, 0],
    build_ns: 2.5e6,
    timings: Timings(
      timing.Case { name: "walk", samples_ns: walk, overhead_ns: 1.0 },
      timing.Case { name: "index", samples_ns: index, overhead_ns: 1.0 },
    ),
  }
}

fn steady(nanoseconds: F64) -> List<F64> { List.filled(10, nanoseconds) }

test "a summary has the time per lookup, the throughput and the speedup" {
  expect summary_of(steady(1e6), steady(500.0)).lines() == [
    "a.dump: 1.0 MiB, 7,500 notes",
    "  types    1, 0",
    "  build     2.50 ms once, for the index",
    "  walk      1.00 ms per lookup  1000 MiB/s  spread 0.0%",
    "  index      500 ns per lookup  1.91 TiB/s  spread 0.0%",
    "  speedup  2000x: the index is faster",
  ]
}

test "the throughput leaves out all from the truncated note on, and the heading doesn't" {
  whole = summary_of(steady(107.0), steady(15.0))
  lines = Summary { ..whole, section_size: 256 << 20, note_count: 40, truncated_at: 5412 }.lines()
  expect lines[0] == "a.dump: 256.0 MiB, 40 notes, then a truncated one at offset 5412"
  expect lines[3] == "  walk       107 ns per lookup  47.1 GiB/s  spread 0.0%"
  expect lines[4] == "  index     15.0 ns per lookup   336 GiB/s  spread 0.0%"
}

// On a large dump the walk runs out of time, and the index goes on alone with the cache to itself.
test "the times and the speedup agree even if the index ran for more rounds than the walk" {
  lines = summary_of(List.filled(6, 1e6), List.filled(6, 1500.0) + List.filled(94, 500.0)).lines()
  expect lines[3..] == [
    "  walk      1.00 ms per lookup  1000 MiB/s  spread 0.0%",
    "  index     1.50 us per lookup   651 GiB/s  spread 0.0%",
    "  speedup  667x: the index is faster",
  ]
}

test "no figure depends on a round that only one lookup ran" (
  first: (u16, u16),
  later: List<(u16, u16)>,
  alone: List<u16>,
) {
  rounds = [first] + later
  walk = rounds.map(round => F64(round.0))
  index = rounds.map(round => F64(round.1))
  extra = alone.map(sample => F64(sample))
  expect summary_of(walk, index + extra).lines() == summary_of(walk, index).lines()
  expect summary_of(walk + extra, index).lines() == summary_of(walk, index).lines()
}

test "an index that's slower is called slower" {
  expect summary_of(steady(50.0), steady(100.0)).lines()[5]
    == "  speedup  0.50x: the index is slower"
}

test "no speedup is given if the times are close, or the rounds differ, or there are too few" {
  scattered = List.filled_by(10, round => if round < 6 { 20.0 } else { 400.0 })
  summary = match each(0..3) {
    0 => summary_of(steady(100.0), steady(98.0))
    1 => summary_of(steady(100.0), scattered)
    else => summary_of([100.0, 100.0], [20.0, 20.0])
  }

  expect summary.lines()[5] == "  speedup  the difference can't be told from noise"
}

test "an index that's too quick to measure has no time, and only a lower bound on its speedup" {
  lines = summary_of(steady(100.0), steady(1.5)).lines()
  expect lines[4] == "  index    too quick for the clock to measure"
  expect lines[5] == "  speedup  at least 50.0x: the index is faster"
}

test "no speedup is given if the walk is about as quick as the clock too" {
  lines = summary_of(steady(each(1.9, 2.05)), steady(0.5)).lines()
  expect lines[5].starts_with("  speedup  the difference can't be told from noise")
}

test "the heading says where the section is truncated, and is safe for a terminal" {
  whole = summary_of(steady(100.0), steady(50.0))
  expect Summary { ..whole, name: "a\nb", note_count: 1, truncated_at: 12 }.lines()[0]
    == "a\u{fffd}b: 1.0 MiB, 1 note, then a truncated one at offset 12"
}
