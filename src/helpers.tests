// Generated tables. With so few keys and values, a later edition often undoes an earlier one.
import ./rows { Rows }

pub table Note | text: Str? {
  absent       | none
  short        | "quay"
  long         | "anchor off the reef and wait for the agent's launch"
}

pub data Sample { apia: Note, funafuti: Note, niue: Note }

pub fn Sample.rows(self) -> Rows {
  var made = Rows()
  for (key, note) in [("Apia", @apia), ("Funafuti", @funafuti), ("Niue", @niue)] {
    if note.text is some(text) { made[key] = text }
  }

  made
}
