// Times the walk against the index on one section.
import extra/timing
import ./index { Index }
import ./notes { walk }

// Each is the time of one lookup, averaged over the types that were looked up.
pub data Timings { walk: timing.Case, index: timing.Case }

pub data Disagreement { note_type: u32 }

pub Disagreement is Shown {
  fn text(self) -> LogLine { "the walk and the index disagree on type {@note_type}" }
}

// A lookup in the index costs more the more notes it finds, so this picks the commonest type, a
// middling one, the rarest, and one that no note has.
pub fn typical_types(index: Index) -> List<u32> {
  var tallies = index.tallies(), types = List<u32>()
  tallies.sort_by_int(tally => -tally.count)
  if not tallies.is_empty() {
    for rank in [0, tallies.size / 2, tallies.size - 1] {
      types.push_unique(tallies[rank].note_type)
    }
  }

  var absent: u32 = 0
  while index.has(absent) { absent += 1 }
  types + [absent]
}

// Fails, and times nothing, if the two lookups differ on any of the types.
pub fn time_lookups(section: [u8], index: Index, types: [u32], time: Duration) -> Timings {
  require types.size > 0
  claim succeeds == agree_on(section, index, types)
  claim before timing.run(_, _) { agree_on(section, index, types) }
  claim before timing.inputs<u32>(timed) { timed == types }

  for note_type in types {
    if index.lookup(note_type) != walk(section, note_type) { fail Disagreement { note_type } }
  }

  inputs = timing.inputs(types)
  report = timing.run(timing.Options { time_per_case: time }, (edit bench) => {
    bench.time("walk", inputs, note_type => walk(section, note_type))
    bench.time("index", inputs, note_type => index.lookup(note_type))
  })

  Timings {
    walk: report.get("walk") else panic("the walk was timed"),
    index: report.get("index") else panic("the index was timed"),
  }
}

pub spec fn agree_on(section: [u8], index: Index, types: [u32]) -> Bool {
  every note_type in types { index.lookup(note_type) == walk(section, note_type) }
}
