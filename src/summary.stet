// How the bench command prints what it measured on one dump.
import printf
import extra/timing
import ./bench { Timings }
import ./verdict { Verdict, judge }

pub data Summary {
  name: Text,
  section_size: Size,
  note_count: Size,
  truncated_at: Size?,
  types: List<u32>,
  build_ns: F64,
  timings: Timings?,  // There are none if the section has no whole note.
}

pub fn Summary.lines(self) -> List<Text> {
  // Without timings, no figure follows the heading.
  claim if @timings is none {
    result.size == 2 and result[1] == "  not timed: there is no whole note"
  }

  // The line for the speedup says when the difference can't be told from noise, and has no figure.
  claim if @timings is not none { result.size == 6 }
  claim if @timings is some(timings) and judge(timings) is :noise {
    result[5] == "  speedup  the difference can't be told from noise"
  }

  claim if @timings is some(timings) and judge(timings) is :too_quick {
    result[5]
      == "  speedup  the difference can't be told from noise, as a lookup is too quick to measure"
  }

  name = printf.replace_control_chars(@name)
  size = printf.format_size(@section_size, :binary)
  ending = if @truncated_at is some(offset) {
    ", then a truncated one at offset {offset}"
  } else {
    ""
  }

  heading = "{name}: {size}, {@note_count.with_noun("note")}{ending}"
  timings = @timings else return [heading, "  not timed: there is no whole note"]

  // Both lookups stop at a truncated note.
  searched_size = @truncated_at else @section_size
  [
    heading,
    "  types    {@types.map(note_type => "{note_type}").join(", ")}",
    "  build    {time_text(@build_ns).pad_start(8)} once, for the index",
    "  walk     {case_text(timings.walk, searched_size)}",
    "  index    {case_text(timings.index, searched_size)}",
    "  speedup  {speedup_text(judge(timings))}",
  ]
}

// The throughput counts every byte that a lookup searches, though neither one reads them all.
fn case_text(case: timing.Case, searched_size: Size) -> Text {
  if case.is_too_short() { return "too quick for the clock to measure" }

  time = time_text(case.median())
  throughput = scaled(F64(searched_size) / case.median() * 1e9, 1024.0, rate_units)
  spread = (100.0 * case.relative_spread()).to_fixed(1)
  "{time.pad_start(8)} per lookup  {throughput.pad_start(10)}  spread {spread}%"
}

// A ratio that may be noise isn't printed, so that nobody quotes it.
fn speedup_text(verdict: Verdict) -> Text {
  match verdict {
    :faster(ratio) => "{figure(ratio)}x: the index is faster"
    :at_least(ratio) => "at least {figure(ratio)}x: the index is faster"
    :slower(ratio) => "{figure(ratio)}x: the index is slower"
    :noise => "the difference can't be told from noise"
    :too_quick => "the difference can't be told from noise, as a lookup is too quick to measure"
  }
}

const time_units: List<Text> = ["ns", "us", "ms", "s"]
const rate_units: List<Text> = ["B/s", "KiB/s", "MiB/s", "GiB/s", "TiB/s", "PiB/s"]

fn time_text(nanoseconds: F64) -> Text { scaled(nanoseconds, 1000.0, time_units) }

// Writes an amount in the largest unit that it fills. Each unit is `step` times the one before.
fn scaled(amount: F64, step: F64, units: [Text]) -> Text {
  var value = amount, unit = 0
  while value >= step and unit + 1 < units.size {
    value /= step
    unit += 1
  }

  "{figure(value)} {units[unit]}"
}

fn figure(value: F64) -> Text {
  value.to_fixed(if value < 10.0 { 2 } else if value < 100.0 { 1 } else { 0 })
}
