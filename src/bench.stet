// Times the walk against the index on one section.
import parallel
import extra/timing
import ./index { Index }
import ./notes { header_at, is_whole, walk }

// Each is the time of one lookup, averaged over the types that were looked up.
pub type Timings { pub readonly walk: timing.Case, pub readonly index: timing.Case }
  // Both were timed in the same rounds, so that one can be compared with the other.
  claim @walk.samples_ns.size == @index.samples_ns.size

// A slow lookup runs out of time first, and the other then has the cache to itself and speeds up.
// So this leaves out the rounds that only one of them ran.
pub fn Timings.new(walked: timing.Case, indexed: timing.Case) -> Timings {
  rounds = min(walked.samples_ns.size, indexed.samples_ns.size)
  Timings { walk: first_rounds(walked, rounds), index: first_rounds(indexed, rounds) }
}

fn first_rounds(case: timing.Case, rounds: Size) -> timing.Case {
  timing.Case { ..case, samples_ns: copy case.samples_ns[..rounds] }
}

pub data Disagreement { note_type: u32 }

pub Disagreement is Shown {
  fn text(self) -> LogLine { "the walk and the index disagree on type {@note_type}" }
}

// A lookup in the index costs more the more notes it finds, so this picks the commonest type, a
// middling one, the rarest, and one that no note has.
pub fn typical_types(index: Index) -> List<u32> {
  var tallies = index.tallies(), types = List<u32>()
  tallies.sort_by_int(tally => -tally.count)
  if not tallies.is_empty() {
    for rank in [0, tallies.size / 2, tallies.size - 1] {
      types.push_unique(tallies[rank].note_type)
    }
  }

  var absent: u32 = 0
  while index.has(absent) { absent += 1 }
  types + [absent]
}

// Fails, and times nothing, if the two lookups differ on any of the types. If they agree, but the
// section has no whole note, it returns none.
pub fn time_lookups(section: [u8], index: Index, types: [u32], time: Duration) -> Timings? {
  require types.size > 0
  claim succeeds == agree_on(section, index, types)
  claim before timing.run(_, _) { agree_on(section, index, types) }

  // The lookups are only timed if they have a note to visit.
  claim before timing.run(_, _) { is_whole(section, 0) }
  claim if succeeds { (result is not none) == is_whole(section, 0) }

  // Both times are for all the types. Only the first round is a warm-up, and `timing.run` doesn't
  // count that one.
  claim timing.run.calls.size <= 1
  claim never uses timing.Bench.time except [timing.run, warm_up, time_round]
  claim before warm_up(_, _, _, _, _) { not warm_up called and not time_round called }
  claim before time_round(_, timed_section, timed_index, inputs) {
    timed_section == section
      and identical(timed_index, index)
      and any timing.inputs<u32>(timed) returned made { timed == types and identical(made, inputs) }
  }

  // Nothing is being timed yet, so these walks may share the machine.
  differing = parallel.find_where(types, wanted => index.lookup(wanted) != walk(section, wanted))
  if differing is some(at) { fail Disagreement { note_type: types[at] } }
  if header_at(section, 0) is none { return none }

  all_types = timing.inputs(types)
  first_type = timing.inputs(types[..1])
  var is_warm = false
  report = timing.run(timing.Options { time_per_case: time }, (edit bench) => {
    if is_warm {
      time_round(edit bench, section, index, all_types)
    } else {
      warm_up(edit bench, section, index, first_type, all_types)
    }

    is_warm = true
  })

  Timings(
    report.get("walk") else panic("the walk was timed"),
    report.get("index") else panic("the index was timed"),
  )
}

// A walk reads the same memory whatever the type, so one type is enough to warm it up.
fn warm_up(
  edit bench: timing.Bench,
  section: [u8],
  index: Index,
  first_type: timing.Inputs<u32>,
  all_types: timing.Inputs<u32>,
) {
  bench.time("walk", first_type, wanted => walk(section, wanted))
  bench.time("index", all_types, wanted => index.lookup(wanted))
}

fn time_round(edit bench: timing.Bench, section: [u8], index: Index, types: timing.Inputs<u32>) {
  claim before timing.Bench.time<u32>(_, _, inputs, _) { identical(inputs, types) }
  claim timing.Bench.time(name: "walk") called and timing.Bench.time(name: "index") called

  // Each timed call looks up the type that it's given, in the whole section.
  bench.time("walk", types, wanted => {
    claim result == walk(section, wanted)

    walk(section, wanted)
  })

  bench.time("index", types, wanted => {
    claim result == index.lookup(wanted)

    index.lookup(wanted)
  })
}

pub spec fn agree_on(section: [u8], index: Index, types: [u32]) -> Bool {
  every note_type in types { index.lookup(note_type) == walk(section, note_type) }
}
