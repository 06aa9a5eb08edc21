// Works out how large every possible shortcut would be, without composing any of them.
import ./editions { change_size, patch_size }
import ./history { History }
import ./rows { apply }

// A change whose key and rows have been replaced by numbers, which are much quicker to compare.
data Edit { key: Size, before: Size, after: Size, bytes: Int }

// What a composed patch says about one key.
data Entry {
  from: Int = -1,  // The edition that the other fields were worked out from.
  original: Size = 0,
  bytes: Int = 0,  // This is 0 while the row is as it began.
}

// `result[i][j]` is the size of the composed patch that starts at edition `first + i`, and joins
// `j + 1` patches.
pub fn measure(history: History, first: Size) -> List<List<Size>> {
  (patches, key_count) = numbered(history, first)
  var entries = List.filled(key_count, Entry {}), sizes = List<List<Size>>()
  for from in first..history.latest() {
    var count = 0, bytes = 0, from_here = List<Size>()
    for at, edits in patches[from - first..] {
      for change in edits {
        edit entry = entries[change.key]
        if entry.from != from { entry = Entry { from, original: change.before } }
        now = if change.after == entry.original { 0 } else { change.bytes }
        count += now.sign() - entry.bytes.sign()
        bytes += now - entry.bytes
        entry.bytes = now
      }

      from_here.push(patch_size(from, from + at + 1, count, bytes))
    }

    sizes.push(from_here)
  }

  sizes
}

// Returns the patches from `first` on, and the number of keys that they change.
fn numbered(history: History, first: Size) -> (List<List<Edit>>, Size) {
  var rows = history.table_at(first).rows, patches = List<List<Edit>>()
  var keys = Map<Text, Size>(), texts = Map<Text, Size>()
  for changes in history.patches[first..] {
    var edits = List<Edit>()
    for key, row in changes {
      edits.push(Edit {
        key: number_of(edit keys, key),
        before: row_number(edit texts, rows.get(key)),
        after: row_number(edit texts, row),
        bytes: change_size(key, row),
      })
    }

    patches.push(edits)
    apply(edit rows, changes)
  }

  (patches, keys.size)
}

fn number_of(edit numbers: Map<Text, Size>, text: Str) -> Size {
  next = numbers.size
  numbers.get_or_insert(text, next)
}

// A missing row is 0.
fn row_number(edit numbers: Map<Text, Size>, row: Str?) -> Size {
  if row is some(text) { number_of(edit numbers, text) + 1 } else { 0 }
}
