import csv

expect format(parse("port,agent\nSuva,Ana\nApia,Tui\n")) == "port,agent\nApia,Tui\nSuva,Ana\n"
expect format(parse("port\nSuva\nApia")) == "port\nApia\nSuva\n"
expect format(parse("port,agent\n")) == "port,agent\n"
expect format(Rows()) == ""

expect parse("") fails Problem.no_header
expect parse("port,agent\nApia,Tui\n,Ana\n") fails Problem.empty_key(3)
expect parse("port,agent\nApia,Tui\nApia,Ana\n") fails Problem.repeated_key(3, "Apia")
expect parse("port,agent\nApia\n") fails csv.ParseError { line: 2, kind: :wrong_cell_count }

test "quotes, line endings and a byte-order mark aren't changes" {
  expect parse("\u{feff}port,agent\r\n\"Apia\",\"Tui\"\r\n\r\n") == parse("port,agent\nApia,Tui\n")
}

type Key = Text where it.size > 0

fn check_round_trip(notes: Map<Key, Text>) {
  var cells: List<List<Text>> = [["port", "note"]]
  for key in notes.keys().sorted() { cells.push([key, notes[key]]) }

  var writer = csv.Writer.for_programs(',')
  for row in cells { writer.write_row(row) }
  expect csv.rows(format(parse(writer.take_text())), ',') == cells
}

test "every cell comes back as it went in" (notes: Map<Key, Text>) { check_round_trip(notes) }

test "so do commas, quotes and line breaks" {
  key = each("a,b", "\"", "\n", "\r\n", " ", "\u{feff}Nukuʻalofa")
  check_round_trip(Map.of_pairs([("{key}", "{each("", "a,b", "\"", "\n", "\r")}")]))
}

test "a key that's quoted only when it stands alone keeps the rest of its row" {
  agent = each("Tui", "", "É")
  exported = format(parse("port,agent\n\\.,{agent}\n"))
  expect csv.rows(exported, ',') == [["port", "agent"], ["\\.", "{agent}"]]
}

// Every text of one or two characters, from ASCII and a few others, in order.
fn short_texts() -> List<Text> {
  letters = List.filled_by(128, code => "{Char(u8(code))}") + ["É", "\u{feff}"]
  (letters + letters.flat_map(first => letters.map(second => first + second))).sorted()
}

// How a cell is quoted depends on its place in the row, and on whether it has neighbors.
test "every short cell comes back, in each column of a table of each width" {
  width = each(1..=3)
  (column, neighbor) = (each(0..width), each("", "Tui"))
  var cells: List<List<Text>> = [List.filled_by(width, at => "column {at}")]
  for number, text in short_texts() {
    var row = List.filled(width, "{neighbor}")
    row[0] = number.zero_pad(5)
    row[column] = text
    cells.push(row)
  }

  var writer = csv.Writer.for_programs(',')
  for row in cells { writer.write_row(row) }
  exported = csv.rows(format(parse(writer.take_text())), ',')
  expect exported.size == cells.size
  for at, row in cells { expect exported[at] == row }
}
