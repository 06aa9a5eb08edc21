// The commands of the shore office. Each returns the bytes that it has to print.
import cli
import error
import io
import ./catalog { Catalog }
import ./folders
import ./office
import ./office/serving { Source }
import ./outbox { MaxSize }
import ./planner { total_size }
import ./plans { Plan }
import ./requests { Request }
import ./spreadsheet

pub type Command =
  | init(Starting)  // start an office in an empty folder
  | seal(csv: cli.File)  // publish a CSV file as the next edition
  | report(ship: ShipName, edition: Size)  // record which edition a ship holds
  | retire(ship: ShipName)  // forget a ship
  | allow(bytes: Size)  // change the storage allowance
  | plan(edition: Size, Planning)  // find the smallest download for a ship that holds this edition
  | send(file: cli.File, Sending)  // pack what a plan or a request asks for into parcels
  | export(edition: Size?)  // print an edition as CSV, by default the latest
  | status  // list what's kept, and what each ship has to download

pub data Starting {
  allowance: Size,  // how many bytes the shortcuts may take
}

pub data Planning {
  out: cli.File?,  // save the plan, for the ship to accept
}

pub data Sending {
  out: cli.File,      // write the parcels in this folder, which has to be missing or empty
  max_size: MaxSize,  // how many bytes a parcel may take
}

pub type ShipName = Text
  where not it.is_blank() and not it.char_list().any(c => c.is_unsafe_to_print()),
    "has to be printable, and not blank"

pub Command is cli.Cli
pub Starting is cli.Cli { allowance as "--allowance BYTES" }
pub Planning is cli.Cli { out as "-o --out FILE" }
pub Sending is cli.Cli { out as "-o --out DIR", max_size as "--max-size N" }

pub fn run(folder: Path, command: Command) -> List<u8> {
  match command {
    :init(starting) => init(folder, starting.allowance)
    :seal(csv) => seal(folder, csv.path())
    :report(ship, edition) => report(folder, ship, edition)
    :retire(ship) => retire(folder, ship)
    :allow(bytes) => allow(folder, bytes)
    :plan(edition, planning) => plan(folder, edition, planning.out?.path())
    :send(file, sending) => send(folder, file.path(), sending.out.path(), sending.max_size)
    :export(edition) => export(folder, edition)
    :status => status(office.open_to_read(folder).catalog)
  }
}

fn init(folder: Path, allowance: Size) -> List<u8> {
  office.create(folder, allowance)
  "started an office\n".bytes
}

fn seal(folder: Path, csv: Path) -> List<u8> {
  text = io.read_text(csv)
  rows = spreadsheet.parse(text) catch e { fail error.other("{csv}: {e}") }
  outcome = office.change(folder, (edit shore) => {
    patch =
      shore.seal(rows) else return "nothing has changed since edition {shore.catalog.latest()}\n"
    "sealed edition {patch.to}, in a patch of {patch.size} bytes\n"
  })

  outcome.into_bytes()
}

fn report(folder: Path, ship: Str, edition: Size) -> List<u8> {
  office.change(folder, (edit shore) => shore.report(ship, edition))
  "{ship} holds edition {edition}\n".into_bytes()
}

fn retire(folder: Path, ship: Str) -> List<u8> {
  office.change(folder, (edit shore) => shore.retire(ship))
  "retired {ship}\n".into_bytes()
}

fn allow(folder: Path, bytes: Size) -> List<u8> {
  office.change(folder, (edit shore) => shore.allow(bytes))
  "the shortcuts may take {bytes} bytes\n".into_bytes()
}

fn plan(folder: Path, held: Size, out: Path?) -> List<u8> {
  made = office.plan(folder, held)
  if out is some(path) { save_plan(folder, made, path) }
  made.describe().into_bytes()
}

fn save_plan(folder: Path, made: Plan, path: Path) {
  folders.check_outside(path, folder, what: "a plan", owner: "office")
  io.save(path, made.encode())
}

fn send(folder: Path, file: Path, out: Path, max_size: MaxSize) -> List<u8> {
  request = read_request(file)
  source = Source.open(folder)
  folders.check_outside(out, folder, what: "parcels", owner: "office")
  count = outbox.fill(out, source, request, max_size)

  // `with_noun` would write 1,014, but this count is in plain digits, like the bytes beside it and
  // the last parcel's name.
  parcels = count.with_noun("parcel", "parcels").replace(",", "")
  "sent {request.size()} bytes in {parcels}\n".into_bytes()
}

fn read_request(file: Path) -> Request {
  contents = io.read(file)
  if Plan.decode(contents) is some(whole) { return Request.of_plan(whole) }
  Request.decode(contents) else fail error.other("{file} isn't a plan or a request, or is damaged")
}

fn export(folder: Path, edition: Size?) -> List<u8> {
  shore = office.open_to_read(folder)
  spreadsheet.format(shore.table_at(edition else shore.catalog.latest()).rows).into_bytes()
}

fn status(catalog: Catalog) -> List<u8> {
  var text = "latest edition: {catalog.latest()}\n"
  text.add("sealed patches: {catalog.sealed.sum(sealed => sealed.patch.size)} bytes\n")
  if catalog.full_copy is some(part) { text.add("full copy: {part.size} bytes\n") }

  quality = if catalog.is_best_choice { "the best choice" } else { "the best choice found" }
  text.add("shortcuts: {total_size(catalog.shortcuts)} of {catalog.allowance} bytes, {quality}\n")
  for part in catalog.shortcuts { text.add("  {part}: {part.size} bytes\n") }

  text.add("ships: {catalog.fleet.size}\n")
  for ship in catalog.fleet.keys().sorted() {
    held = catalog.fleet[ship]
    text.add("  {ship}: edition {held}, {total_size(catalog.plan(held).steps)} bytes to download\n")
  }

  text.into_bytes()
}
