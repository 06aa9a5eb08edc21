import cli
import file_changes
import file_trees
import io
import ./catalog { Catalog }
import ./checked
import ./downloads
import ./editions { Table }
import ./office
import ./office/part_files
import ./office/restores
import ./office/sealing
import ./office_commands
import ./outbox
import ./parcels { Parcel }
import ./ship
import ./ship_commands

// No command alters or drops a sealed edition's entry. A catalog is begun only in an empty folder.
claim before office.save_catalog(_, saved) {
  if checked.decode<Catalog> called {
    last checked.decode<Catalog> returned some(was) and was.sealed.is_prefix_of(saved.sealed)
  } else {
    last io.list_names returned names and names.all(name => file_trees.is_unfinished(name))
  }
}

// Nor does one save a catalog that lacks an edition which is marked as sealed, or has other rows
// for it.
claim before office.save_catalog(_, saved) {
  if checked.decode<Catalog> called {
    last restores.read_mark returned mark
      and mark.latest <= saved.sealed.size
      and restores.agrees(saved.sealed, mark)
  }
}

// A ship is saved only with the table that it had, or the one that its latest patch gave.
claim before ship.Ship.save(aboard) {
  if Table.patched called {
    last Table.patched returned next and identical(aboard.state.held, next)
  } else {
    (last ship.load returned some(state) and identical(aboard.state.held, state.held))
      or (last ship.load returned none and aboard.state.held.edition.number == 0)
  }
}

// Every byte that a ship saves is in its place, in contents that were found to match the part, or
// in a parcel that passed its own check.
claim before downloads.Downloads.add(_, part, offset, piece) {
  ship.was_checked(part, offset, piece)
    or (last Parcel.decode returned some(parcel) and parcel.carries(part, offset, piece))
}

// Each of these has claims on its callers, which no new caller can go around.
claim never uses part_files.write_part except [sealing.seal, sealing.restock]
claim never uses Catalog.seal except [sealing.seal, restores.recover_editions]
claim never uses Catalog.keep except [sealing.restock]
claim never uses part_files.remove_file except [part_files.remove_unlisted]
claim never uses part_files.remove_unlisted except [office.change]
claim never uses outbox.save except [outbox.fill]
claim never uses downloads.Downloads.add except [ship.Ship.fetch, downloads.Downloads.fill_from]
claim never uses Table.patched except [ship.Ship.apply_first, restores.recover_editions]

// Nothing else writes or removes a file.
claim never uses files except [
  files.read,
  io.lock,
  io.make_folders,
  io.sync,
  io.sync_tree,
  file_changes.remove_temps,
  office.save_catalog,
  part_files.write_part,
  part_files.remove_file,
  office_commands.save_plan,
  outbox.save,
  ship.Ship.save,
  ship_commands.save_request,
  downloads.Downloads.add,
  downloads.Downloads.remove_where,
]

// Publishes editions of a table, so that ships can catch up with few bytes.
type Side =
  | office(Office)  // work on the shore office's folder
  | ship(Ship)      // work on a ship's folder

data Office { folder: cli.File, command: office_commands.Command }
data Ship { folder: cli.File, command: ship_commands.Command }

Side is cli.Cli
Office is cli.Cli { folder as "FOLDER", command as "COMMAND" }
Ship is cli.Cli { folder as "FOLDER", command as "COMMAND" }

fn run(side: Side, edit problems: List<LogLine>) {
  output = match side {
    :office(given) => office_commands.run(given.folder.path(), given.command)
    :ship(given) => ship_commands.run(given.folder.path(), given.command, edit problems)
  }

  io.write_stdout(output)
}

fn main() -> u8 {
  side = cli.read<Side>("catchup") catch e { return cli.report(e) }
  var problems = List<LogLine>()
  run(side, edit problems) catch e { problems.push("{e}") }
  for problem in problems { Log.line("catchup: {problem}") }
  if problems.is_empty() { 0 } else { 1 }
}
