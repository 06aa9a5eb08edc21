// Unbroken runs of a part's bytes, and the gaps between them.

// The bytes from offset `start` up to, but not including, `end`.
pub data Run { start: Size, end: Size } where start < end

pub fn size_of(runs: [Run]) -> Int { runs.sum(run => run.end - run.start) }

// Cuts a run into runs of `most` bytes, and then the rest if there's any.
pub fn Run.split(self, most: Int) -> List<Run> {
  require most > 0

  var runs = List<Run>(), start = @start
  while start < @end {
    end = start + min(most, @end - start)
    runs.push(Run { start, end })
    start = end
  }

  runs
}

// Returns the bytes from `start` to `end` that aren't in `held`, earliest first, with neighboring
// bytes as one run. The held runs may overlap, and be in any order.
pub fn gaps_between(start: Size, end: Size, held: [Run]) -> List<Run> {
  nearby = held.filter(run => start < run.end and run.start < end).sorted_by(run => run.start)
  var gaps = List<Run>(), reached = start
  for run in nearby {
    if reached < run.start { gaps.push(Run { start: reached, end: run.start }) }
    reached = max(reached, run.end)
  }

  if reached < end { gaps.push(Run { start: reached, end }) }
  gaps
}
