// The commands of a ship. Each returns what it has to print.
import cli
import error
import io
import ./planner { total_size }
import ./plans { Plan }
import ./ship { Ship }
import ./spreadsheet

pub type Command =
  | accept(plan: cli.File)             // take up a plan from the office
  | fetch(office: cli.File, Fetching)  // download what the plan still lacks
  | apply(Applying)                    // apply the steps that have arrived
  | export                             // print the ship's edition as CSV
  | status                             // say which edition the ship holds, and what's left to do

pub data Fetching {
  max_bytes: Size?,  // stop after this many bytes
}

pub data Applying {
  max_steps: Size?,  // stop after this many steps
}

pub Command is cli.Cli

pub fn run(folder: Path, command: Command) -> Text {
  match command {
    :accept(plan) => accept(folder, plan.path())
    :fetch(office, fetching) => {
      var aboard = ship.open(folder)
      fetched = aboard.fetch(office.path(), fetching.max_bytes)
      "fetched {fetched} bytes\n{status(aboard)}"
    }
    :apply(applying) => {
      var aboard = ship.open(folder)
      applied = aboard.apply(applying.max_steps)
      applied.map(step => "applied {step}\n").join("") + status(aboard)
    }
    :export => spreadsheet.format(ship.read_state(folder).held.rows)
    :status => status(ship.open(folder))
  }
}

fn accept(folder: Path, file: Path) -> Text {
  plan = Plan.decode(io.read(file)) else fail error.other("{file} isn't a plan, or is damaged")
  var aboard = ship.open_or_start(folder)
  aboard.accept(plan)
  status(aboard)
}

fn status(aboard: Ship) -> Text {
  steps = aboard.state.steps
  held = "holds edition {aboard.state.held.edition.number}"
  final = steps.last() else return "{held}, with no steps left\n"
  left = "{steps.size.with_noun("step", "steps")} left to edition {final.to}"
  "{held}, with {left} and {steps.sum(step => aboard.received(step))} of {total_size(steps)} bytes fetched\n"
}
