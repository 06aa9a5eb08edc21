// What the scenarios in this folder share. Each of them runs the real main on a simulated machine,
// where the office's folder is `shore`, and a ship's is named after it.
import server/scenarios { CommandResult, read_file_bytes, remove_file, run_command, write_file }
import /src/main
import /src/parcels { Parcel }
import /src/plans { Plan }

pub const calm =
  "port,agent,note\nApia,Tui,berth 2\nNiue,Sione,lighters only\nSuva,Ana,call ahead\n"

pub const storm = "port,agent,note\nApia,Tui,closed\nSuva,Ana,closed\n"

pub const after =
  "port,agent,note\nApia,Tui,berth 3\nNiue,Sione,lighters only\nSuva,Ana,call ahead\n"

// A table that's large beside its patches, in which each edition changes one note.
pub fn long_table(edition: Int) -> Text {
  var text = "port,note\n"
  for port in 10..40 {
    text.add("port {port},{if port < 10 + edition { "changed" } else { "as it was" }}\n")
  }

  text
}

// A table whose full copy comes in three pieces.
pub fn large_table() -> Text { "port,note\nSuva,{"call ahead ".repeat(14_000)}\n" }

pub fn draft_table(edition: Int) -> Text { long_table(edition) + "port 99,DRAFT\n" }

// Runs a command that has to succeed, and returns what it prints.
pub fn ok(arguments: Str) -> Text {
  outcome = run_command(arguments)
  expect outcome.stderr == "" and outcome.exit_code == 0
  outcome.stdout
}

pub fn refused(message: Str) -> CommandResult {
  CommandResult { exit_code: 1, stderr: "catchup: {message}\n" }
}

pub fn finishes(arguments: Str) -> Bool {
  scenarios.start_command(arguments).wait_for_exit(1m) == 0
}

// Leaves the table in next.csv, so that a test can seal it again.
pub fn seal(csv: Str, office: Str = "shore") {
  write_file("next.csv", csv)
  _ = ok("office {office} seal next.csv")
}

pub fn accept_plan(ship: Str, held: Int) {
  _ = ok("office shore plan {held} --out plan")
  _ = ok("ship {ship} accept plan")
}

pub fn finish_plan(ship: Str) {
  _ = ok("ship {ship} fetch shore")
  _ = ok("ship {ship} apply")
}

pub fn send(file: Str, folder: Str, max_size: Int) {
  _ = ok("office shore send {file} --out {folder} --max-size {max_size}")
}

pub fn receive_all(ship: Str, folder: Str) -> Text {
  ok("ship {ship} receive {files_in(folder).map(name => "{folder}/{name}").join(" ")}")
}

pub table ShipCommand | arguments: Str {
  accept              | "ship kwai accept plan"
  fetch               | "ship kwai fetch shore --max-bytes 30"
  receive             | "ship kwai receive post/4.parcel post/3.parcel"
  request             | "ship kwai request --out ask"
  apply               | "ship kwai apply"
  export              | "ship kwai export"
  status              | "ship kwai status"
}

pub const ship_reads: List<Text> = ["ship kwai status", "ship kwai export"]

// Returns the names of a folder's files, hidden ones too.
pub fn files_in(folder: Str) -> List<Text> {
  paths = scenarios.main_host().edit_disk(disk => disk.files.keys())
  paths.filter_map(path => path.strip_prefix("{folder}/").map(name => "{name}")).sorted()
}

pub fn contents_of(path: Str) -> List<u8> { read_file_bytes(path) else panic("{path} is missing") }

pub fn path_of(from: Int, to: Int) -> Text { "shore/parts/{from}-{to}.patch" }

pub fn pieces_aboard(ship: Str) -> List<Text> {
  files_in("{ship}/downloads").filter(name => name.ends_with(".piece"))
}

pub fn bytes_aboard(ship: Str) -> Int {
  pieces_aboard(ship).sum(name => read_file_bytes("{ship}/downloads/{name}")?.size else 0)
}

// Returns the parcels that were sent to a folder, in the order of their numbers.
pub fn parcels_in(folder: Str) -> List<Parcel> {
  List.filled_by(files_in(folder).size, at => {
    file = contents_of("{folder}/{at + 1}.parcel")
    Parcel.decode(file) else panic("a parcel is sound when it's sent")
  })
}

// Returns the edition that each parcel's part leads to, its offset and how many bytes it carries.
pub fn runs_in(folder: Str) -> List<(Int, Int, Int)> {
  parcels_in(folder).map(parcel => (Int(parcel.part.to), Int(parcel.offset), parcel.contents.size))
}

pub fn read_plan(path: Str) -> Plan {
  Plan.decode(contents_of(path)) else panic("{path} isn't a plan")
}

pub fn planned_bytes(held: Int) -> Int {
  _ = ok("office shore plan {held} --out plan")
  read_plan("plan").steps.sum(step => step.size)
}

// Returns the fewest bytes that take a ship to the latest edition, by the sizes of the files alone.
pub fn least_bytes_on_disk(held: Int, latest: Int) -> Int {
  var least = Map.of_pairs([(held, 0), (0, 0)])
  for from in 0..latest {
    spent = copy least.get(from) else continue
    for to in from + 1..=latest {
      file = read_file_bytes("shore/parts/{from}-{to}.patch") else continue
      least[to] = min(least.get(to) else Int.max_value(), spent + file.size)
    }
  }

  least[latest]
}

pub type Snapshot = Map<Text, List<u8>>

// Returns each of a folder's files by its path, to be compared later or restored as a backup.
pub fn snapshot(folder: Str) -> Snapshot {
  Map.of(files_in(folder), name => ("{folder}/{name}", contents_of("{folder}/{name}")))
}

pub fn restore(backup: Snapshot) {
  for path, contents in backup { write_file(path, contents) }
}

pub type Damage = altered(at: u32) | shortened(to: u16) | lengthened | removed

// Unless it's told how, it flips a bit in the middle of the file.
pub fn damage(path: Str, how: Damage? = none) {
  var contents = contents_of(path)
  match how else Damage.altered(u32(contents.size / 2)) {
    :altered(at) => contents[Int(at) % contents.size] ^= 1
    :shortened(to) => contents.truncate(Int(to) % contents.size)
    :lengthened => contents.push(0)
    :removed => return remove_file(path)
  }

  write_file(path, contents)
}

// Starts with an office that has sealed nothing, and with calm.csv, storm.csv and after.csv.
pub fn with_empty_office(allowance: Int, scene: fn()) {
  files = [("calm.csv", calm.bytes), ("storm.csv", storm.bytes), ("after.csv", after.bytes)]
  scenarios.run(main.main, autostart: false, files: files, () => {
    expect ok("office shore init --allowance {allowance}") == "started an office\n"
    scene()
  })
}

// Starts with an office that has sealed `calm` and then `storm`.
pub fn with_office(scene: fn()) {
  with_empty_office(allowance: 1000, () => {
    _ = ok("office shore seal calm.csv")
    _ = ok("office shore seal storm.csv")
    scene()
  })
}

// Starts with a ship that holds edition 3, and has accepted a plan of two patches.
pub fn with_ship(scene: fn()) {
  with_office(() => {
    seal(long_table(3))
    accept_plan("kwai", 0)
    finish_plan("kwai")
    seal(long_table(4))
    seal(long_table(5))
    accept_plan("kwai", 3)
    scene()
  })
}

// The status line of the ship that `with_ship` starts with.
pub fn status_with(bytes: Int) -> Text {
  "holds edition 3, with 2 steps left to edition 5 and {bytes} of 210 bytes fetched\n"
}

// Starts with ships at editions 3 and 4, of 6. A storm in edition 5 was undone by the next.
pub fn with_fleet(scene: fn()) {
  with_office(() => {
    for (ship, edition) in [("kwai", 3), ("aranui", 4)] {
      seal(long_table(edition))
      accept_plan(ship, 0)
      finish_plan(ship)
      _ = ok("office shore report {ship} {edition}")
    }

    seal(storm)
    seal(long_table(5))
    scene()
  })
}
