// The office's changes, when two come at once, when one is cut off, and when a part needs mending.
import file_details
import io
import server/scenarios {
  check_all_or_nothing, check_concurrent, read_file_bytes, remove_file, run_command, write_file,
}
import ./harness {
  accept_plan, after, damage, files_in, finish_plan, long_table, ok, path_of, seal, snapshot,
  with_fleet, with_office,
}

table OfficeCommand | arguments: Str {
  seal_after        | "office shore seal after.csv"
  seal_calm         | "office shore seal calm.csv"
  report            | "office shore report Kwai 1"
  plan              | "office shore plan 1"
  export            | "office shore export"
}

const office_reads: List<Text> = [
  "office shore status",
  "office shore export",
  "office shore export 2",
]

test "two of the office's commands at once act as if one ran first" (
  first: OfficeCommand,
  second: OfficeCommand,
) with scenarios {
  with_office(() => check_concurrent(first.arguments, second.arguments))
}

test "two offices, or two new ships, can't both start in one folder" with scenarios {
  with_office(() => {
    _ = ok("office shore plan 0 --out early")
    seal(after)
    _ = ok("office shore plan 0 --out late")
    if each(true, false) {
      (first, second) = ("office fresh init --allowance 1", "office fresh init --allowance 2")
      check_concurrent(first, second, reads: ["office fresh status"])
    } else {
      check_concurrent("ship new accept early", "ship new accept late", reads: ["ship new status"])
    }
  })
}

test "whatever fails, the office's change is made whole or not at all" with scenarios {
  with_office(
    () => check_all_or_nothing(
      "office shore {each("seal after.csv", "report Kwai 1")}",
      reads: office_reads,
    )
  )
}

test "whatever fails while the shortcuts change, the catalog has all of its parts" with scenarios {
  with_fleet(() => {
    write_file("next.csv", long_table(6))
    _ = simulate(() => run_command("office shore seal next.csv"))
    scenarios.power_loss()
    accept_plan("kwai", 3)
    finish_plan("kwai")
    expect ok("ship kwai export") == ok("office shore export")
  })
}

test "what a failed change left behind is removed by the next" with scenarios {
  with_fleet(() => {
    _ = ok("office shore allow 0")
    without_shortcuts = files_in("shore")

    // A power cut may bring back a temporary file that was removed, which is only removed again.
    _ = simulate(except: [:power_loss], () => run_command("office shore allow 1000"))
    _ = ok("office shore allow 0")
    expect files_in("shore") == without_shortcuts and without_shortcuts.size == 9
  })
}

test "the next change mends a shortcut or a full copy that's damaged or lost" with scenarios {
  with_fleet(() => {
    path = "shore/parts/{each("3-6", "0-6")}.patch"
    intact = read_file_bytes(path)
    if each(true, false) { damage(path) } else { remove_file(path) }
    _ = ok("office shore report kwai 3")
    expect intact is not none and read_file_bytes(path) == intact
  })
}

test "a report mends a full copy that can't be read" with scenarios {
  with_office(() => {
    intact = read_file_bytes(path_of(0, 2))
    damage(path_of(0, 2))
    file_details.chmod("shore/parts/0-2.patch", each(0, 0o200))
    expect ok("office shore report Kwai 1") == "Kwai holds edition 1\n"
    expect io.read("shore/parts/0-2.patch") == intact
  })
}

test "every change mends a shortcut or a full copy that it may not read" with scenarios {
  with_fleet(() => {
    path: Path = "shore/parts/{each("3-6", "0-6")}.patch"
    intact = io.read(path)
    file_details.chmod(path, 0)
    _ = ok("office shore {each("seal next.csv", "report kwai 3", "retire aranui", "allow 999")}")
    expect io.read(path) == intact
  })
}

test "whichever call fails, no change is stopped by a sound shortcut or full copy" with scenarios {
  with_fleet(() => {
    intact = snapshot("shore")
    var calls = 0
    loop {
      scenarios.main_host().edit_disk(disk => disk.failing_calls = [calls])
      outcome = run_command("office shore report kwai 3")
      if not scenarios.main_host()
          .edit_disk(disk => replace(edit disk.failing_calls, []))
          .is_empty() {
        break
      }

      expect not ["0-6", "3-6", "4-6"].any(span => outcome.stderr.contains("{span}.patch"))
      expect intact.all((path, contents) => read_file_bytes(path) == contents)
      calls += 1
    }

    expect calls > intact.size  // It has tried at least a call for each file.
  })
}
