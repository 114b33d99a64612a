// Folds a round's stitches into the runs and repeats that a knitter reads.
import ./panel { Stitch }

// The same stitch several times over, as in "k3 Fawn".
pub data Run { stitch: Stitch, count: Size }

// Runs that are worked `times` times. Those that don't repeat have a `times` of 1.
pub data Repeat { runs: List<Run>, times: Size }

pub fn fold(stitches: [Stitch]) -> List<Repeat> {
  // Following the repeats to the letter gives exactly the stitches.
  claim stitches_of(runs_of(result)) == stitches

  find_repeats(find_runs(stitches))
}

pub spec fn stitches_of(runs: [Run]) -> [Stitch] {
  last = runs.last() else return []
  stitches_of(runs[..runs.size - 1]) + repeated([last.stitch], last.count)
}

pub spec fn runs_of(repeats: [Repeat]) -> [Run] {
  last = repeats.last() else return []
  runs_of(repeats[..repeats.size - 1]) + repeated(last.runs, last.times)
}

pub spec fn repeated<T: Exact>(items: [T], times: Int) -> [T] {
  if times <= 0 { [] } else { repeated(items, times - 1) + items }
}

fn find_runs(stitches: [Stitch]) -> List<Run> {
  claim stitches_of(result) == stitches

  var runs = List<Run>(), at = 0
  while at < stitches.size {
    count = times_over(stitches, at, 1)
    runs.push(Run { stitch: stitches[at], count })
    at += count
  }

  runs
}

fn find_repeats(runs: [Run]) -> List<Repeat> {
  claim runs_of(result) == runs

  var repeats = List<Repeat>(), at = 0
  while at < runs.size {
    length = best_length(runs[at..]) else unrepeated_length(runs[at..])
    times = times_over(runs, at, length)
    repeats.push(Repeat { runs: copy runs[at..at + length], times })
    at += length * times
  }

  repeats
}

// Returns the length of the repeat at the start of `runs` that saves the most reading, if any does.
fn best_length(runs: [Run]) -> Size? {
  claim if result is some(length) { 1 <= length <= runs.size }

  var best: Size? = none, most_saved = 0
  for length in 1..runs.size / 2 + 1 {
    times = times_over(runs, 0, length)
    saved = length * (times - 1)
    if saved > max(most_saved, 2) {
      best = length
      most_saved = saved
    }
  }

  best
}

// Returns how many runs come before the first repeat, given that none starts with the first run.
fn unrepeated_length(runs: [Run]) -> Size {
  require runs.size > 0
  claim 1 <= result <= runs.size

  var length = 1
  while length < runs.size and best_length(runs[length..]) is none { length += 1 }
  length
}

// Returns how many times the `length` items at `start` occur back to back.
fn times_over<T: Equal>(items: [T], start: Size, length: Size) -> Size {
  require length >= 1 and start + length <= items.size
  claim result >= 1 and start + length * result <= items.size
  claim items[start..start + length * result] == repeated(items[start..start + length], result)

  unit = items[start..start + length]
  var times = 1, end = start + length
  while end + length <= items.size and items[end..end + length] == unit {
    invariant times >= 1 and end == start + length * times and end <= items.size

    times += 1
    end += length
  }

  times
}
