// Generated tables. With so few keys and values, a later edition often undoes an earlier one.
import ./editions { Patch, Table }
import ./history { History }
import ./rows { Rows, difference }

pub table Note | text: Str? {
  absent       | none
  short        | "quay"
  long         | "anchor off the reef and wait for the agent's launch"
}

pub data Sample { apia: Note, funafuti: Note, niue: Note }

pub fn Sample.rows(self) -> Rows {
  var made = Rows()
  for (key, note) in [("Apia", @apia), ("Funafuti", @funafuti), ("Niue", @niue)] {
    if note.text is some(text) { made[key] = text }
  }

  made
}

// Seals each of these, as editions 1, 2 and so on.
pub fn history_of(tables: [Rows]) -> History {
  var history = History(), previous = Table.empty()
  for at, rows in tables {
    next = Table(at + 1, rows)
    changes = difference(previous.rows, rows)
    history.add(Patch { from: previous.edition, to: next.edition, changes })
    previous = next
  }

  history
}
