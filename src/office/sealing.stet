// Makes the parts that a change publishes: a new edition's patch, the full copy and the shortcuts.
import /src/catalog { Catalog }
import /src/editions { Edition, Patch, digest_of }
import /src/history { History, Span }
import /src/planner { Part }
import /src/rows { Rows, difference, row_after }
import /src/shortcuts/choose { choose }
import ./part_files { read_history, read_table, was_read_from, was_written, write_part }

// Makes `rows` the next edition, and returns its patch. Returns none if they're the latest
// edition's rows, so it's safe to seal again after a run whose outcome is unknown.
pub fn seal(folder: Path, edit catalog: Catalog, rows: Rows) -> Part? {
  // The patch turns the rows of the latest edition into these.
  claim before write_part(_, patch, _) {
    last read_history returned history
      and was_read_from(history, old catalog.sealed)
      and patch.from == history.editions[old catalog.latest()]
      and patch.to.number == old catalog.latest() + 1
      and patch.to.digest == digest_of(rows)
      and every key: Text {
        row_after(history.row_at(patch.from.number, key), patch.changes, key) == rows.get(key)
      }
  }

  claim before Catalog.seal(_, digest, patch) { digest == digest_of(rows) and was_written(patch) }

  // It says that nothing has changed only if every row is as it was.
  claim if succeeds and result is none {
    last read_history returned history
      and was_read_from(history, catalog.sealed)
      and every key: Text { history.row_at(catalog.latest(), key) == rows.get(key) }
  }

  previous = read_table(folder, catalog.sealed)
  changes = difference(previous.rows, rows)
  if changes.is_empty() { return none }

  next = Edition { number: previous.edition.number + 1, digest: digest_of(rows) }
  patch = write_part(folder, Patch { from: previous.edition, to: next, changes })
  catalog.seal(next.digest, patch)
  patch
}

// Makes the full copy and the shortcuts that the fleet needs now, from the sealed patches.
pub fn restock(folder: Path, edit catalog: Catalog, listed: [Part]) {
  // Each is composed from the catalog's own sealed patches, and gives exactly their rows.
  claim before write_part(_, patch, _) {
    last read_history returned history
      and was_read_from(history, old catalog.sealed)
      and history.is_exact(patch)
  }

  // None takes a sealed patch's file, except that edition 1's patch is also its full copy.
  claim before write_part(_, patch, _) {
    patch.from.number + 1 < patch.to.number or patch.from.number == 0
  }

  // The catalog gets no entry that `write_part` didn't make.
  claim before Catalog.keep(_, full_copy, shortcuts, _) {
    was_written(full_copy) and every part in shortcuts { was_written(part) }
  }

  // The choice is made for this fleet, allowance and full copy, and the catalog gets what was
  // chosen.
  claim before choose(_, held, full_copy, allowance, _) {
    held == (old catalog).fleet.values()
      and allowance == old catalog.allowance
      and any write_part returned part { part.from == 0 and part.size == full_copy }
  }

  claim before Catalog.keep(_, _, shortcuts, is_best) {
    last choose returned chosen and is_best == chosen.is_best and every span in chosen.shortcuts {
      any part in shortcuts { part.from == span.from and part.to == span.to }
    }
  }

  latest = catalog.latest()
  if latest == 0 { return }

  history = read_history(folder, catalog.sealed)
  full_copy = write_spans(folder, history, [Span { from: 0, to: latest }], listed)[0]
  chosen = choose(history, catalog.fleet.values(), full_copy.size, catalog.allowance)
  catalog.keep(full_copy, write_spans(folder, history, chosen.shortcuts, listed), chosen.is_best)
}

fn write_spans(folder: Path, history: History, spans: [Span], listed: [Part]) -> List<Part> {
  claim before write_part(_, patch, _) {
    history.is_exact(patch)
      and spans.any(span => span.from == patch.from.number and span.to == patch.to.number)
  }

  claim if succeeds {
    every part in result { was_written(part) }
  }

  claim if succeeds {
    in_order = spans.sorted_by(span => span.from)
    result.size == spans.size
      and every i, part in result { part.from == in_order[i].from and part.to == in_order[i].to }
  }

  var parts = List<Part>()
  spec in_order = spans.sorted_by(span => span.from)
  history.compose_each(spans, patch => {
    invariant parts.size <= spans.size
      and every i, part in parts { part.from == in_order[i].from and part.to == in_order[i].to }

    // These steps aren't needed, but the proof is much slower without them.
    prove parts.size < in_order.size
    prove patch.from.number == in_order[parts.size].from
    prove patch.to.number == in_order[parts.size].to
    parts.push(write_part(folder, patch, listed))
  })

  parts
}
