type Offset = Int where 0 <= it <= 40
type Length = Int where 1 <= it <= 12

test "the gaps are those found by looking at each byte" (
  start: Offset,
  end: Offset,
  pieces: List<(Offset, Length)>,
) {
  held = pieces.map(((offset, length)) => Run { start: offset, end: offset + length })
  var expected = List<Run>()
  for at in start..end {
    if held.any(run => run.start <= at < run.end) { continue }
    if expected.last()?.end == at {
      expected[expected.size - 1].end += 1
    } else {
      expected.push(Run { start: at, end: at + 1 })
    }
  }

  expect gaps_between(start, end, held) == expected
}
