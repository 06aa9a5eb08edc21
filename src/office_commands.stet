// The commands of the shore office. Each returns what it has to print.
import cli
import error
import io
import ./office
import ./spreadsheet

pub type Command =
  | init                    // start an office in an empty folder
  | seal(csv: cli.File)     // publish a CSV file as the next edition
  | export(edition: Size?)  // print an edition as CSV, by default the latest

pub Command is cli.Cli

pub fn run(folder: Path, command: Command) -> Text {
  match command {
    :init => {
      office.create(folder)
      "started an office\n"
    }
    :seal(csv) => seal(folder, csv.path())
    :export(edition) => {
      shore = office.open_to_read(folder)
      spreadsheet.format(shore.table_at(edition else shore.catalog.latest()).rows)
    }
  }
}

fn seal(folder: Path, csv: Path) -> Text {
  text = io.read_text(csv)
  rows = spreadsheet.parse(text) catch e { fail error.other("{csv}: {e}") }
  office.change(folder, (edit shore) => {
    patch =
      shore.seal(rows) else return "nothing has changed since edition {shore.catalog.latest()}\n"
    "sealed edition {patch.to}, in a patch of {patch.size} bytes\n"
  })
}
