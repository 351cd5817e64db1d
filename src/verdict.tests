import random

fn timings_of(walk: List<F64>, index: List<F64>, overhead_ns: F64 = 1.0) -> Timings {
  Timings(
    timing.Case { name: "walk", samples_ns: walk, overhead_ns },
    timing.Case { name: "index", samples_ns: index, overhead_ns },
  )
}

// The chance that so many tosses of a coin come out this lopsided, either way.
fn chance_of(wins: Int, losses: Int) -> F64 {
  tosses = wins + losses
  var exactly = 0.5.powi(tosses), total = 0.0
  for heads in 0..=min(wins, losses) {
    total += exactly
    exactly *= F64(tosses - heads) / F64(heads + 1)
  }

  2.0 * total
}

expect chance_of(6, 0) == 2.0 / 64.0 and chance_of(1, 7) == 18.0 / 256.0

// Expects that the rounds show `quick` to be at least `ratio` times as fast as `slow`.
fn expect_borne_out(quick: [F64], slow: [F64], ratio: F64) {
  ratios = List.filled_by(min(quick.size, slow.size), round => slow[round] / quick[round])
  wins = ratios.count(each_ratio => each_ratio > 1.0)
  losses = ratios.count(each_ratio => each_ratio < 1.0)
  expect wins > losses and chance_of(wins, losses) < 1.0 / 25.0
  expect 2 * ratios.count(each_ratio => each_ratio >= ratio * 0.999_999) >= ratios.size
}

// The times of some rounds, which scatter by up to `jitter` percent and are whole nanoseconds, so
// that some of them tie.
fn rounds_of(edit rng: random.Rng, count: Int, usual_ns: Int, jitter: Int) -> List<F64> {
  List.filled_by(count, _ => F64(usual_ns + usual_ns * rng.below(jitter + 1) / 100))
}

test "a speedup is only claimed if the rounds bear it out" (seed: u32) {
  var rng = random.new(seed)
  for _ in 0..20 {
    jitter = rng.below(60)
    walk = rounds_of(edit rng, 1 + rng.below(30), 80 + rng.below(40), jitter)
    index = rounds_of(edit rng, 1 + rng.below(30), 80 + rng.below(40), jitter)

    // With the largest of these, the clock may account for either time.
    overhead_ns = F64(rng.below(70))
    match judge(timings_of(walk, index, overhead_ns)) {
      :faster(ratio) => expect_borne_out(index, walk, ratio)
      :slower(ratio) => expect_borne_out(walk, index, 1.0 / ratio)
      :at_least(ratio) => expect_borne_out(index.map(ns => max(ns, 2.0 * overhead_ns)), walk, ratio)
      :noise | :too_quick => {}
    }
  }
}

test "a lookup that's far quicker in each of six rounds or more is called so" (seed: u32) {
  var rng = random.new(seed)
  quick = rounds_of(edit rng, 6 + rng.below(95), 100, 50)
  slow = rounds_of(edit rng, 6 + rng.below(95), 160, 500)
  expect judge(timings_of(slow, quick)) is :faster(_)
  expect judge(timings_of(quick, slow)) is :slower(_)
  expect judge(timings_of(slow, List.filled(quick.size, 0.0))) is :at_least(_)
}

test "two lookups that differ only by noise are told apart less than one time in 25" {
  var rng = random.new(1)
  rounds = each(6, 20, 100)
  false_alarms = List
    .filled_by(1000, _ => {
      judge(
        timings_of(rounds_of(edit rng, rounds, 1000, 300), rounds_of(edit rng, rounds, 1000, 300))
      )
    })
    .count(verdict => verdict is not :noise)

  expect false_alarms < 40
}

test "a machine that slows down during the run isn't taken for a difference" {
  drifting = List.filled_by(100, round => 100.0 + 10.0 * F64(round))
  expect judge(timings_of(drifting, drifting)) is :noise

  // The walk is slow, and so has only the first few rounds.
  expect judge(timings_of(copy drifting[..6], drifting)) is :noise
}
