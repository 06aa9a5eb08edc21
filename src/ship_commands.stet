// The commands of a ship. Each returns what it has to print, and adds to `problems` whatever went
// wrong without stopping it.
import cli
import error
import io
import system
import ./folders
import ./parcels { Parcel }
import ./planner { total_size }
import ./plans { Plan }
import ./requests { Request }
import ./ship { Ship }
import ./spreadsheet

pub type Command =
  | accept(plan: cli.File)  // take up a plan from the office
  | fetch(office: cli.File, Fetching)  // download what the plan still lacks
  | receive(parcels: Parcels)  // take in parcels from the office
  | request(Requesting)  // write down what the plan still lacks, for the office to send
  | apply(Applying)  // apply the steps that have arrived
  | export  // print the ship's edition as CSV
  | status  // say which edition the ship holds, and what's left to do

pub type Parcels = List<cli.File> where it.size > 0

pub data Fetching {
  max_bytes: Size?,  // stop after this many bytes
}

pub data Requesting {
  out: cli.File,  // save the request here
}

pub data Applying {
  max_steps: Size?,  // stop after this many steps
}

pub Command is cli.Cli
pub Requesting is cli.Cli { out as "-o --out FILE" }

pub fn run(folder: Path, command: Command, edit problems: List<LogLine>) -> List<u8> {
  text = match command {
    :accept(plan) => accept(folder, plan.path())
    :fetch(office, fetching) => {
      var aboard = ship.open(folder)
      fetched = aboard.fetch(office.path(), fetching.max_bytes)
      "fetched {fetched} bytes\n{status(aboard)}"
    }
    :receive(files) => return receive(folder, files, edit problems)
    :request(requesting) => {
      request = ship.open(folder).request()
      save_request(folder, request, requesting.out.path())
      "requested {request.size()} bytes\n"
    }
    :apply(applying) => {
      var aboard = ship.open(folder)
      applied = aboard.apply(applying.max_steps)
      applied.map(step => "applied {step}\n").join("") + status(aboard)
    }
    :export => spreadsheet.format(ship.read_state(folder).held.rows)
    :status => status(ship.open(folder))
  }

  text.into_bytes()
}

fn accept(folder: Path, file: Path) -> Text {
  plan = Plan.decode(io.read(file)) else fail error.other("{file} isn't a plan, or is damaged")
  var aboard = ship.open_or_start(folder)
  skipped = aboard.accept(plan)
  skipped.map(step => "skipped {step}\n").join("") + status(aboard)
}

// Returns bytes, since a skipped file's name needn't be UTF-8.
fn receive(folder: Path, files: [cli.File], edit problems: List<LogLine>) -> List<u8> {
  var aboard = ship.open(folder), received = 0, skipped = ""
  for file in files {
    parcel = read_parcel(file.path()) catch e {
      problems.push("{e}")
      continue
    }

    match aboard.receive(parcel) {
      some(count) => received += count
      none => skipped.add("skipped {file.text()}\n")
    }
  }

  aboard.check_downloads(edit problems)
  concat(["received {received} bytes\n", system.raw_name_bytes(skipped), status(aboard)])
}

fn read_parcel(file: Path) -> Parcel {
  Parcel.decode(io.read(file)) else fail error.other("{file} isn't a parcel, or is damaged")
}

fn save_request(folder: Path, request: Request, path: Path) {
  folders.check_outside(path, folder, what: "a request", owner: "ship")
  io.save(path, request.encode())
}

fn status(aboard: Ship) -> Text {
  steps = aboard.state.steps
  held = "holds edition {aboard.state.held.edition.number}"
  final = steps.last() else return "{held}, with no steps left\n"
  left = "{steps.size.with_noun("step", "steps")} left to edition {final.to}"
  "{held}, with {left} and {steps.sum(step => aboard.received(step))} of {total_size(steps)} bytes fetched\n"
}
