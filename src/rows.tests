import ./helpers { Sample }

fn changes_of(pairs: [(Text, Text?)]) -> Changes { Map.of_pairs(pairs) }

test "a composed patch leaves out what was undone" {
  base: Rows = Map.of_pairs([("Apia", "open"), ("Niue", "open"), ("Suva", "open")])
  storm = changes_of([("Apia", "closed"), ("Niue", none), ("Suva", "closed"), ("Tent", "new")])
  calm = changes_of([("Apia", "open"), ("Niue", "open"), ("Suva", "busy"), ("Tent", none)])
  expect compose(base, [storm, calm]) == changes_of([("Suva", "busy")])
}

test "composing nothing changes nothing" (base: Sample) {
  expect compose(base.rows(), []).is_empty()
}

test "a composed patch is the difference between its ends" (base: Sample, later: List<Sample>) {
  var current = base.rows(), parts = List<Changes>()
  for sample in later {
    part = difference(current, sample.rows())
    apply(edit current, part)
    expect current == sample.rows()
    parts.push(part)
  }

  composed = compose(base.rows(), parts)
  expect composed == difference(base.rows(), current)

  var at_once = base.rows()
  apply(edit at_once, composed)
  expect at_once == current
}
