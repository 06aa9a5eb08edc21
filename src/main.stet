import cli
import io
import ./office_commands
import ./ship_commands

// Publishes editions of a table, so that ships can catch up with few bytes.
type Side =
  | office(Office)  // work on the shore office's folder
  | ship(Ship)      // work on a ship's folder

data Office { folder: cli.File, command: office_commands.Command }
data Ship { folder: cli.File, command: ship_commands.Command }

Side is cli.Cli
Office is cli.Cli { folder as "FOLDER", command as "COMMAND" }
Ship is cli.Cli { folder as "FOLDER", command as "COMMAND" }

fn run(side: Side) {
  output = match side {
    :office(office) => office_commands.run(office.folder.path(), office.command)
    :ship(ship) => ship_commands.run(ship.folder.path(), ship.command)
  }

  io.write_stdout(output)
}

fn main() -> u8 {
  side = cli.read<Side>("catchup") catch e { return cli.report(e) }
  run(side) catch e { return io.report(1, "catchup: {e}") }
  0
}
