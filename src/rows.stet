// A table's rows and the changes to them. Nothing here knows about editions, files or CSV.

// Each row's key, and the rest of that row.
pub type Rows = Map<Text, Text>

// What each changed row becomes, which is none if it's deleted.
pub type Changes = Map<Text, Text?>

// What is under `key` once `changes` have been made, if `row` was there before.
pub spec fn row_after(row: Text?, changes: Changes, key: Text) -> Text? {
  if changes.get(key) is some(changed) { changed } else { row }
}

// The same, once each of `parts` has been made in order.
pub spec fn row_after_each(row: Text?, parts: [Changes], key: Text) -> Text? {
  final = parts.last() else return row
  row_after(row_after_each(row, parts[..parts.size - 1], key), final, key)
}

pub fn apply(edit rows: Rows, changes: Changes) {
  claim every key: Text {
    rows.get(key) == row_after((old rows).get(key), changes, key)
  }

  for key, changed in changes {
    if changed is some(row) { rows[key] = row } else { _ = rows.swap_remove(key) }
  }
}

// Returns the changes that turn one table into another.
pub fn difference(before: Rows, after: Rows) -> Changes {
  claim every key: Text { row_after(before.get(key), result, key) == after.get(key) }
  claim every key: Text { result.has(key) == (before.get(key) != after.get(key)) }

  var changes = Changes()
  for key, row in after {
    invariant every k: Text {
      if after.has(k) and not _rest.has(k) and before.get(k) != after.get(k) {
        changes.get(k) is some(changed) and changed == after.get(k)
      } else {
        not changes.has(k)
      }
    }

    if before.get(key) != row { changes[key] = row }
  }

  for key, _ in before {
    invariant every k: Text {
      if before.get(k) != after.get(k) and (after.has(k) or not _rest.has(k)) {
        changes.get(k) is some(changed) and changed == after.get(k)
      } else {
        not changes.has(k)
      }
    }

    if not after.has(key) { changes[key] = none }
  }

  changes
}

// Joins consecutive changes, of which the first is made to `base`, into one.
pub fn compose(base: Rows, parts: [Changes]) -> Changes {
  // It gives exactly the same rows as its parts in order.
  claim every key: Text {
    row_after(base.get(key), result, key) == row_after_each(base.get(key), parts, key)
  }

  // It names no row that ends as it began.
  claim every key: Text {
    if result.has(key) { row_after_each(base.get(key), parts, key) != base.get(key) }
  }

  var composed = Changes()
  for at, part in parts {
    invariant every key: Text {
      row_after(base.get(key), composed, key) == row_after_each(base.get(key), parts[..at], key)
    }

    overwrite(edit composed, part)
  }

  composed.retain((key, row) => base.get(key) != row)
  composed
}

fn overwrite(edit earlier: Changes, later: Changes) {
  claim every key: Text {
    earlier.get(key) == if later.has(key) { later.get(key) } else { (old earlier).get(key) }
  }

  for key, row in later { earlier[key] = row }
}
