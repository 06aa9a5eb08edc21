// Reads and writes a table as CSV. The first line names the columns, and the first column is the
// key.
import csv
import ./rows { Rows }

// No row may have an empty key, so the header is kept under that one. A change of columns then
// travels in a patch as any other change does.
const header_key = ""

pub type Problem = no_header | empty_key(line: Size) | repeated_key(line: Size, key: Text)

pub Problem is Shown {
  fn text(self) -> LogLine {
    match self {
      :no_header => "there's no line that names the columns"
      :empty_key(line) => "line {line}: the first cell is the row's key, and can't be empty"
      :repeated_key(line, key) => "line {line}: an earlier row has the key {key}"
    }
  }
}

pub fn parse(text: Str) -> Rows {
  var reader = csv.named_reader(text, ','), rows = Rows()
  if reader.names.is_empty() { fail Problem.no_header }
  rows[header_key] = joined(reader.names)

  while reader.next() {
    key = reader.row[0]
    if key == header_key { fail Problem.empty_key(reader.line) }
    if rows.has(key) { fail Problem.repeated_key(reader.line, key) }
    rows[key] = after_key(reader.row)
  }

  rows
}

// Writes the header, and then the rows in the order of their keys' bytes.
pub fn format(rows: Rows) -> Text {
  var text = ""
  for key in rows.keys().sorted() {
    if key != header_key { text.add(joined([key])) }
    text.add(rows[key])
    text.push('\n')
  }

  text
}

// Returns the CSV that follows a row's key, from its comma on.
fn after_key(row: [Text]) -> Text {
  if row.size == 1 { "" } else { joined([""] + row[1..]) }
}

// Returns one line of CSV, without its ending.
fn joined(cells: [Text]) -> Text {
  var writer = csv.Writer.for_programs(',', line_ending: :lf)
  writer.write_row(cells)
  writer.take_text().trim_suffix("\n")
}
