test "a request takes at most 128 bytes, plus 64 for each step and 20 for each gap" {
  // No list in memory is longer than this, so no part is, and there can't be more editions.
  most = 1 << 48
  (steps, count) = (each(0, 1, 2, 500), each(1, 2, 300))
  part = Part { from: most - 2, to: most - 1, size: most - 1, checksum: [255; 32] }
  gaps = List.filled_by(count, at => Run { start: most - 999 + 2 * at, end: most - 998 + 2 * at })
  request = Request { wanted: List.filled(steps, Wanted { part, gaps }) }
  expect Request.decode(request.encode()) == request
  expect request.encode().size <= 128 + 64 * steps + 20 * steps * count
}

data UncheckedWanted { part: Part, gaps: List<Run> }
data Unchecked is Bytes { wanted: List<UncheckedWanted> }

test "a file isn't a request if a gap runs past its part" {
  part = Part { from: 1, to: 2, size: 100, checksum: [7; 32] }
  end = each(100, 101)
  unchecked = Unchecked { wanted: [UncheckedWanted { part, gaps: [Run { start: 90, end }] }] }
  expect (Request.decode(checked.encode(unchecked)) is none) == (end > 100)
}
