import ./helpers { Sample, history_of }
import ./rows { difference }

test "each span's patch is the difference between its two editions" (samples: List<Sample>) {
  tables = [Rows()] + samples.first_items(8).map(sample => sample.rows())
  history = history_of(tables[1..])

  var spans = List<Span>()
  for to in reverse 0..tables.size {
    expect history.table_at(to).rows == tables[to]
    for from in 0..to { spans.push(Span { from, to }) }
  }

  var seen = Set<Span>()
  history.compose_each(spans, patch => {
    (from, to) = (patch.from.number, patch.to.number)
    seen.add(Span { from, to })
    expect patch.changes == difference(tables[from], tables[to])
    expect history.table_at(from).patched(patch).rows == tables[to]
  })

  expect seen == Set.of(spans)
}
