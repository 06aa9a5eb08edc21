// These tests run the real main on a simulated machine.
import server/scenarios {
  CommandResult, check_all_or_nothing, check_concurrent, read_file_bytes, remove_file, run_command,
  write_file,
}

const calm = "port,agent,note\nApia,Tui,berth 2\nNiue,Sione,lighters only\nSuva,Ana,call ahead\n"
const storm = "port,agent,note\nApia,Tui,closed\nSuva,Ana,closed\n"
const after = "port,agent,note\nApia,Tui,berth 3\nNiue,Sione,lighters only\nSuva,Ana,call ahead\n"

// Runs a command that has to succeed, and returns what it prints.
fn ok(arguments: Str) -> Text {
  outcome = run_command(arguments)
  expect outcome.stderr == "" and outcome.exit_code == 0
  outcome.stdout
}

fn refused(message: Str) -> CommandResult {
  CommandResult { exit_code: 1, stderr: "catchup: {message}\n" }
}

fn damage(path: Str) {
  var contents = read_file_bytes(path) else panic("{path} is missing")
  contents[contents.size / 2] ^= 1
  write_file(path, contents)
}

// Starts with an office that has sealed `calm` and then `storm`.
fn with_office(scene: fn()) {
  files = [("calm.csv", calm.bytes), ("storm.csv", storm.bytes), ("after.csv", after.bytes)]
  scenarios.run(main, autostart: false, files: files, () => {
    _ = ok("office shore init")
    _ = ok("office shore seal calm.csv")
    _ = ok("office shore seal storm.csv")
    scene()
  })
}

test "every sealed edition can be read back" with scenarios {
  with_office(() => {
    expect ok("office shore seal after.csv") == "sealed edition 3, in a patch of 153 bytes\n"
    expect ok("office shore seal after.csv") == "nothing has changed since edition 3\n"
    expect ok("office shore export") == after
    expect ok("office shore export 0") == ""
    expect ok("office shore export 1") == calm
    expect ok("office shore export 2") == storm
    expect run_command("office shore export 4")
      == refused("there's no edition 4, as the latest is 3")
    expect read_file_bytes("shore/parts/0-2.patch") is none
  })
}

test "the office refuses a bad table, and a folder that isn't its own" with scenarios {
  with_office(() => {
    write_file("bad.csv", "port,agent\nApia,Tui\nApia,Ana\n")
    expect run_command("office shore seal bad.csv")
      == refused(`"bad.csv": line 3: an earlier row has the key Apia`)
    expect run_command("office shore init")
      == refused(`a new office needs an empty folder, and shore isn't one`)
    expect ok("office shore export") == storm

    remove_file("shore/catalog")
    expect run_command("office shore seal after.csv")
      == refused(`"shore" isn't an office, since it has no catalog`)
    expect run_command("office shore init").exit_code == 1
  })
}

test "nothing is sealed on top of damage" with scenarios {
  with_office(() => {
    damage("shore/parts/1-2.patch")
    expect run_command("office shore seal after.csv")
      == refused(`"shore/parts/1-2.patch" is damaged`)
    expect ok("office shore export 1") == calm
    damage("shore/catalog")
    expect run_command("office shore export 1") == refused(`the catalog in shore is damaged`)
  })
}

test "a plan takes the patch or the full copy, whichever is smaller" with scenarios {
  with_office(() => {
    expect ok("office shore plan 2") == "edition 2 needs no download\n"
    _ = ok("office shore seal calm.csv")
    _ = ok("office shore seal after.csv")
    expect ok("office shore plan 3 --out plan")
      == "edition 3 to 4: 106 bytes in 1 step\n  patch 3 to 4: 106 bytes\n"
    expect ok("office shore plan 2")
      == "edition 2 to 4: 170 bytes in 1 step\n  full copy of 4: 170 bytes\n"
    expect run_command("office shore plan 5") == refused("there's no edition 5, as the latest is 4")
    expect run_command("office shore plan 3 --out shore/catalog")
      == refused("a plan can't be saved in the office's folder")
  })
}

test "the office knows what each ship last reported" with scenarios {
  with_office(() => {
    expect ok("office shore report 'Southern Pearl' 1") == "Southern Pearl holds edition 1\n"
    for report in ["Kwai 1", "Kwai 2", "Aranui 0", "Taporo 2"] {
      _ = ok("office shore report {report}")
    }

    expect ok("office shore retire Taporo") == "retired Taporo\n"
    expect ok("office shore status") == """
      latest edition: 2
      sealed patches: 298 bytes
      full copy: 139 bytes
      ships: 3
        Aranui: edition 0, 139 bytes to download
        Kwai: edition 2, 0 bytes to download
        Southern Pearl: edition 1, 128 bytes to download

      """
    expect read_file_bytes("shore/parts/0-2.patch")?.size == 139
    expect read_file_bytes("shore/parts/1-2.patch")?.size == 128
    expect run_command("office shore retire Taporo") == refused("no ship is named Taporo")
    expect run_command("office shore report Kwai 3")
      == refused("there's no edition 3, as the latest is 2")
    expect run_command("office shore report {each("Kwai -1", "' ' 1", "'a\nb' 1")}").exit_code == 2
  })
}

table OfficeCommand | arguments: Str {
  seal_after        | "office shore seal after.csv"
  seal_calm         | "office shore seal calm.csv"
  report            | "office shore report Kwai 1"
  export            | "office shore export"
}

const office_reads: List<Text> = [
  "office shore status",
  "office shore export",
  "office shore export 2",
]

test "two of the office's commands at once act as if one ran first" (
  first: OfficeCommand,
  second: OfficeCommand,
) with scenarios {
  with_office(() => check_concurrent(first.arguments, second.arguments))
}

test "whatever fails, the office's change is made whole or not at all" with scenarios {
  with_office(
    () => check_all_or_nothing(
      "office shore {each("seal after.csv", "report Kwai 1")}",
      reads: office_reads,
    )
  )
}
