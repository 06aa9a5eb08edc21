import csv

expect format(parse("port,agent\nSuva,Ana\nApia,Tui\n")) == "port,agent\nApia,Tui\nSuva,Ana\n"
expect format(parse("port\nSuva\nApia")) == "port\nApia\nSuva\n"
expect format(parse("port,agent\n")) == "port,agent\n"
expect format(Rows()) == ""

expect parse("") fails Problem.no_header
expect parse("port,agent\nApia,Tui\n,Ana\n") fails Problem.empty_key(3)
expect parse("port,agent\nApia,Tui\nApia,Ana\n") fails Problem.repeated_key(3, "Apia")
expect parse("port,agent\nApia\n") fails csv.ParseError { line: 2, kind: :wrong_cell_count }

test "quotes, line endings and a byte-order mark aren't changes" {
  expect parse("\u{feff}port,agent\r\n\"Apia\",\"Tui\"\r\n\r\n") == parse("port,agent\nApia,Tui\n")
}

type Key = Text where it.size > 0

fn check_round_trip(notes: Map<Key, Text>) {
  var cells: List<List<Text>> = [["port", "note"]]
  for key in notes.keys().sorted() { cells.push([key, notes[key]]) }

  var writer = csv.Writer.for_programs(',')
  for row in cells { writer.write_row(row) }
  expect csv.rows(format(parse(writer.take_text())), ',') == cells
}

test "every cell comes back as it went in" (notes: Map<Key, Text>) { check_round_trip(notes) }

test "so do commas, quotes and line breaks" {
  key = each("a,b", "\"", "\n", "\r\n", " ", "\u{feff}Nukuʻalofa")
  check_round_trip(Map.of_pairs([("{key}", "{each("", "a,b", "\"", "\n", "\r")}")]))
}

test "a key that's quoted only when it stands alone keeps the rest of its row" {
  agent = each("Tui", "", "É")
  exported = format(parse("port,agent\n\\.,{agent}\n"))
  expect csv.rows(exported, ',') == [["port", "agent"], ["\\.", "{agent}"]]
}
