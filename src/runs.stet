// Unbroken runs of a part's bytes, and the gaps between them.

// The bytes from offset `start` up to, but not including, `end`.
pub data Run { start: Size, end: Size } where start < end

pub spec fn covers(runs: [Run], at: Int) -> Bool {
  any run in runs { run.start <= at < run.end }
}

// Whether the runs are in order, and no two of them touch.
pub spec fn are_apart(runs: [Run]) -> Bool {
  every i in 1..runs.size { runs[i - 1].end < runs[i].start }
}

pub fn size_of(runs: [Run]) -> Int { runs.sum(run => run.end - run.start) }

// Cuts a run into runs of `most` bytes, and then the rest if there's any.
pub fn Run.split(self, most: Int) -> List<Run> {
  require most > 0
  claim every at: Int { covers(result, at) == (@start <= at < @end) }
  claim every i, run in result {
    run.start == @start + i * most and run.end == min(run.start + most, @end)
  }

  var runs = List<Run>(), start = @start
  while start < @end {
    end = start + min(most, @end - start)
    runs.push(Run { start, end })
    start = end
  }

  runs
}

// Returns the bytes from `start` to `end` that aren't in `held`, earliest first, with neighboring
// bytes as one run. The held runs may overlap, and be in any order.
pub fn gaps_between(start: Size, end: Size, held: [Run]) -> List<Run> {
  claim every at: Int {
    covers(result, at) == (start <= at < end and not covers(held, at))
  }

  claim are_apart(result)

  nearby = held.filter(run => start < run.end and run.start < end).sorted_by(run => run.start)
  var gaps = List<Run>(), reached = start
  for done, run in nearby {
    invariant start <= reached and every i in 0..done { nearby[i].end <= reached }
    invariant are_apart(gaps) and every gap in gaps { gap.end < reached }
    invariant every at: Int {
      covers(gaps, at) == (start <= at < min(reached, end) and not covers(nearby, at))
    }

    if reached < run.start { gaps.push(Run { start: reached, end: run.start }) }
    reached = max(reached, run.end)
  }

  if reached < end { gaps.push(Run { start: reached, end }) }
  gaps
}
