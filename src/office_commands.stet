// The commands of the shore office. Each returns what it has to print.
import cli
import error
import io
import ./catalog { Catalog }
import ./folders
import ./office
import ./office/serving { Source }
import ./outbox { MaxSize }
import ./planner { total_size }
import ./plans { Plan }
import ./requests { Request }
import ./spreadsheet

pub type Command =
  | init(Starting)  // start an office in an empty folder
  | seal(csv: cli.File)  // publish a CSV file as the next edition
  | report(ship: ShipName, edition: Size)  // record which edition a ship holds
  | retire(ship: ShipName)  // forget a ship
  | allow(bytes: Size)  // change the storage allowance
  | plan(edition: Size, Planning)  // find the smallest download for a ship that holds this edition
  | send(file: cli.File, Sending)  // pack what a plan or a request asks for into parcels
  | export(edition: Size?)  // print an edition as CSV, by default the latest
  | status  // list what's kept, and what each ship has to download

pub data Starting {
  allowance: Size,  // how many bytes the shortcuts may take
}

pub data Planning {
  out: cli.File?,  // save the plan, for the ship to accept
}

pub data Sending {
  out: cli.File,      // write the parcels in this folder, which has to be missing or empty
  max_size: MaxSize,  // how many bytes a parcel may take
}

pub type ShipName = Text
  where not it.is_blank() and not it.char_list().any(c => c.is_unsafe_to_print()),
    "has to be printable, and not blank"

pub Command is cli.Cli
pub Starting is cli.Cli { allowance as "--allowance BYTES" }
pub Planning is cli.Cli { out as "-o --out FILE" }
pub Sending is cli.Cli { out as "-o --out DIR", max_size as "--max-size N" }

pub fn run(folder: Path, command: Command) -> Text {
  match command {
    :init(starting) => {
      office.create(folder, starting.allowance)
      "started an office\n"
    }
    :seal(csv) => seal(folder, csv.path())
    :report(ship, edition) => {
      office.change(folder, (edit shore) => shore.report(ship, edition))
      "{ship} holds edition {edition}\n"
    }
    :retire(ship) => {
      office.change(folder, (edit shore) => shore.retire(ship))
      "retired {ship}\n"
    }
    :allow(bytes) => {
      office.change(folder, (edit shore) => shore.allow(bytes))
      "the shortcuts may take {bytes} bytes\n"
    }
    :plan(edition, planning) => plan(folder, edition, planning.out?.path())
    :send(file, sending) => send(folder, file.path(), sending.out.path(), sending.max_size)
    :status => status(office.open_to_read(folder).catalog)
    :export(edition) => {
      shore = office.open_to_read(folder)
      spreadsheet.format(shore.table_at(edition else shore.catalog.latest()).rows)
    }
  }
}

fn seal(folder: Path, csv: Path) -> Text {
  text = io.read_text(csv)
  rows = spreadsheet.parse(text) catch e { fail error.other("{csv}: {e}") }
  office.change(folder, (edit shore) => {
    patch =
      shore.seal(rows) else return "nothing has changed since edition {shore.catalog.latest()}\n"
    "sealed edition {patch.to}, in a patch of {patch.size} bytes\n"
  })
}

fn plan(folder: Path, held: Size, out: Path?) -> Text {
  made = office.plan(folder, held)
  if out is some(path) { save_plan(folder, made, path) }
  made.describe()
}

fn save_plan(folder: Path, made: Plan, path: Path) {
  folders.check_outside(path, folder, what: "a plan", owner: "office")
  io.save(path, made.encode())
}

fn send(folder: Path, file: Path, out: Path, max_size: MaxSize) -> Text {
  request = read_request(file)
  source = Source.open(folder)
  folders.check_outside(out, folder, what: "parcels", owner: "office")
  count = outbox.fill(out, source, request, max_size)
  "sent {request.size()} bytes in {count} {if count == 1 { "parcel" } else { "parcels" }}\n"
}

fn read_request(file: Path) -> Request {
  contents = io.read(file)
  if Plan.decode(contents) is some(whole) { return Request.of_plan(whole) }
  Request.decode(contents) else fail error.other("{file} isn't a plan or a request, or is damaged")
}

fn status(catalog: Catalog) -> Text {
  var text = "latest edition: {catalog.latest()}\n"
  text.add("sealed patches: {catalog.sealed.sum(sealed => sealed.patch.size)} bytes\n")
  if catalog.full_copy is some(part) { text.add("full copy: {part.size} bytes\n") }

  quality = if catalog.is_best_choice { "the best choice" } else { "the best choice found" }
  text.add("shortcuts: {total_size(catalog.shortcuts)} of {catalog.allowance} bytes, {quality}\n")
  for part in catalog.shortcuts { text.add("  {part}: {part.size} bytes\n") }

  text.add("ships: {catalog.fleet.size}\n")
  for ship in catalog.fleet.keys().sorted() {
    held = catalog.fleet[ship]
    text.add("  {ship}: edition {held}, {total_size(catalog.plan(held).steps)} bytes to download\n")
  }

  text
}
