// Whether the difference between the two lookups' times can be told from noise.
import extra/timing
import ./bench { Timings }

// Each number is how many times as fast as the walk the index is.
pub type Verdict =
  | faster(F64)
  | at_least(F64)  // The index is too quick for the clock, and the walk isn't.
  | slower(F64)
  | noise
  | too_quick

pub fn judge(timings: Timings) -> Verdict {
  // It's the verdict of the library's round-by-round comparison, if both can be measured.
  claim if not timings.index.is_too_short() {
    match timings.index.compare(timings.walk) {
      :faster(ratio) => identical(result, :faster(ratio))
      :slower(ratio) => identical(result, :slower(ratio))
      :inconclusive(_) => result is :noise
      :too_short => result is :too_quick
    }
  }

  // No speedup is claimed for a difference of 5% or less, or from a time that's too short for the
  // clock. That enough rounds agree on it is only tested.
  claim if result is :faster(ratio) | :at_least(ratio) { ratio > 1.05 }
  claim if result is :slower(ratio) { ratio < 1.0 / 1.05 }
  claim if timings.walk.is_too_short() { result is :too_quick }
  claim if timings.index.is_too_short() { result is :at_least(_) | :too_quick }

  if timings.index.is_too_short()
      and at_most(timings.index).compare(timings.walk) is :faster(ratio) {
    return :at_least(ratio)
  }

  match timings.index.compare(timings.walk) {
    :faster(ratio) => :faster(ratio)
    :slower(ratio) => :slower(ratio)
    :inconclusive(_) => :noise
    :too_short => :too_quick
  }
}

// An upper bound on a case that's too quick to measure, so that it can still be told from a slow
// one.
fn at_most(case: timing.Case) -> timing.Case {
  least_measurable = 2.0 * case.overhead_ns
  samples_ns = case.samples_ns.map(sample => max(sample, least_measurable))
  timing.Case { ..case, samples_ns, overhead_ns: 0.0 }
}
