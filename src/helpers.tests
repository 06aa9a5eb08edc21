// Values that the tests of several modules share. Helpers that run commands are in
// scenarios/harness.
import ./editions { Patch, Table }
import ./history { History }
import ./planner { Part }
import ./rows { Rows, difference }

// A part that has no file, for tests that only need its editions and its size.
pub fn part(from: Size, to: Size, size: Size) -> Part { Part { from, to, size, checksum: [0; 32] } }

// Generated tables. With so few keys and values, a later edition often undoes an earlier one.
pub table Note | text: Str? {
  absent       | none
  short        | "quay"
  long         | "anchor off the reef and wait for the agent's launch"
}

pub data Sample { apia: Note, funafuti: Note, niue: Note }

pub fn Sample.rows(self) -> Rows {
  var made = Rows()
  for (key, note) in [("Apia", @apia), ("Funafuti", @funafuti), ("Niue", @niue)] {
    if note.text is some(text) { made[key] = text }
  }

  made
}

// Seals each of these, as editions 1, 2 and so on.
pub fn history_of(tables: [Rows]) -> History {
  var history = History(), previous = Table.empty()
  for at, rows in tables {
    next = Table(at + 1, rows)
    changes = difference(previous.rows, rows)
    history.add(Patch { from: previous.edition, to: next.edition, changes })
    previous = next
  }

  history
}
