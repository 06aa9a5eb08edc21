import ./helpers { Sample, history_of }
import ./history { Span }
import ./rows { Rows }

fn check_against_real_patches(history: History, first: Size) {
  sizes = measure(history, first)
  expect sizes.size == history.latest() - first

  var spans = List<Span>()
  for from in first..history.latest() {
    expect sizes[from - first].size == history.latest() - from
    for to in from + 1..=history.latest() { spans.push(Span { from, to }) }
  }

  history.compose_each(spans, patch => {
    (from, to) = (patch.from.number, patch.to.number)
    expect sizes[from - first][to - from - 1] == patch.encode().size
  })
}

test "every size is that of the real patch" (samples: List<Sample>, first: u8) {
  history = history_of(samples.first_items(8).map(sample => sample.rows()))
  check_against_real_patches(history, Int(first) % (history.latest() + 1))
}

test "so it is where an edition's number, a count or a length needs another byte" {
  lengths = [0, 11, 12, 23, 24, 127, 128, 255, 256, 65_535, 65_536]
  var tables = List.filled(each(15, 250), Rows())
  first = tables.size
  for length in lengths {
    var rows: Rows = Map.of_pairs([("k".repeat(length), "v".repeat(length))])
    for key in 1..length % 1000 { rows["{key}"] = "" }
    tables.push(rows)
    tables.push(Rows())
  }

  check_against_real_patches(history_of(tables), first)
}
