// The commands of a ship. Each returns the bytes that it has to print, and adds to `problems`
// whatever went wrong without stopping it.
import cli
import error
import io
import system
import ./folders
import ./parcels { Parcel }
import ./planner { total_size }
import ./plans { Plan }
import ./requests { Request }
import ./ship { Ship }
import ./spreadsheet

pub type Command =
  | accept(plan: cli.File)  // take up a plan from the office
  | fetch(office: cli.File, Fetching)  // download what the plan still lacks
  | receive(parcels: Parcels)  // take in parcels from the office
  | request(Requesting)  // write down what the plan still lacks, for the office to send
  | apply(Applying)  // apply the steps that have arrived
  | export  // print the ship's edition as CSV
  | status  // say which edition the ship holds, and what's left to do

pub type Parcels = List<cli.File> where it.size > 0

pub data Fetching {
  max_bytes: Size?,  // stop after this many bytes
}

pub data Requesting {
  out: cli.File,  // save the request here
}

pub data Applying {
  max_steps: Size?,  // stop after this many steps
}

pub Command is cli.Cli
pub Requesting is cli.Cli { out as "-o --out FILE" }

pub fn run(folder: Path, command: Command, edit problems: List<LogLine>) -> List<u8> {
  match command {
    :accept(plan) => accept(folder, plan.path())
    :fetch(office, fetching) => fetch(folder, office.path(), fetching.max_bytes)
    :receive(files) => receive(folder, files, edit problems)
    :request(requesting) => request(folder, requesting.out.path())
    :apply(applying) => apply(folder, applying.max_steps)
    :export => spreadsheet.format(ship.read_state(folder).held.rows).into_bytes()
    :status => status(ship.open(folder)).into_bytes()
  }
}

fn accept(folder: Path, file: Path) -> List<u8> {
  plan = Plan.decode(io.read(file)) else fail error.other("{file} isn't a plan, or is damaged")
  var aboard = ship.open_or_start(folder)
  skipped = aboard.accept(plan)
  concat([skipped.map(step => "skipped {step}\n").join(""), status(aboard)])
}

fn fetch(folder: Path, office: Path, max_bytes: Size?) -> List<u8> {
  var aboard = ship.open(folder)
  fetched = aboard.fetch(office, max_bytes)
  concat(["fetched {fetched} bytes\n", status(aboard)])
}

fn receive(folder: Path, files: [cli.File], edit problems: List<LogLine>) -> List<u8> {
  var aboard = ship.open(folder), received = 0, skipped = ""
  for file in files {
    parcel = read_parcel(file.path()) catch e {
      problems.push("{e}")
      continue
    }

    match aboard.receive(parcel) {
      some(count) => received += count
      none => skipped.add("skipped {file.text()}\n")
    }
  }

  aboard.check_downloads(edit problems)

  // A skipped file's name needn't be UTF-8, which is why the commands return bytes and not text.
  concat(["received {received} bytes\n", system.raw_name_bytes(skipped), status(aboard)])
}

fn read_parcel(file: Path) -> Parcel {
  Parcel.decode(io.read(file)) else fail error.other("{file} isn't a parcel, or is damaged")
}

fn request(folder: Path, out: Path) -> List<u8> {
  made = ship.open(folder).request()
  save_request(folder, made, out)
  "requested {made.size()} bytes\n".into_bytes()
}

fn save_request(folder: Path, made: Request, path: Path) {
  folders.check_outside(path, folder, what: "a request", owner: "ship")
  io.save(path, made.encode())
}

fn apply(folder: Path, max_steps: Size?) -> List<u8> {
  var aboard = ship.open(folder)
  applied = aboard.apply(max_steps)
  concat([applied.map(step => "applied {step}\n").join(""), status(aboard)])
}

fn status(aboard: Ship) -> Text {
  steps = aboard.state.steps
  held = "holds edition {aboard.state.held.edition.number}"
  final = steps.last() else return "{held}, with no steps left\n"
  left = "{steps.size.with_noun("step", "steps")} left to edition {final.to}"
  "{held}, with {left} and {steps.sum(step => aboard.received(step))} of {total_size(steps)} bytes fetched\n"
}
