// Copying a backup over the office's folder.
import server/scenarios { CommandResult, remove_file, run_command, write_file }
import ./harness {
  Damage, Snapshot, after, calm, contents_of, damage, draft_table, files_in, least_bytes_on_disk,
  long_table, ok, path_of, planned_bytes, refused, restore, seal, snapshot, storm,
  with_empty_office, with_office,
}

test "restoring an older catalog loses no sealed edition" with scenarios {
  with_office(() => {
    backup = contents_of("shore/catalog")
    seal(after)
    write_file("shore/catalog", backup)
    _ = ok("office shore report Kwai 1")
    expect ok("office shore export 3") == after
    expect ok("office shore seal calm.csv").starts_with("sealed edition 4,")
  })
}

test "an older catalog isn't taken for the latest, or mended from a damaged patch" with scenarios {
  with_office(() => {
    backup = contents_of("shore/catalog")
    seal(after)
    write_file("shore/catalog", backup)
    for command in ["status", "export", "plan 2"] {
      expect run_command("office shore {command}") == refused(
        "the catalog in shore lacks edition 3, until the office's next seal, report or allow"
      )
    }

    intact = contents_of("shore/parts/2-3.patch")
    for at in 0..intact.size {
      var altered = copy intact
      altered[at] ^= 1
      write_file("shore/parts/2-3.patch", altered)
      expect run_command("office shore allow 0") == refused(`"shore/parts/2-3.patch" is damaged`)
    }
  })
}

test "an office with no mark of its latest edition works, and gets one" with scenarios {
  with_office(() => {
    remove_file("shore/latest-2")
    expect ok("office shore export") == storm
    _ = ok("office shore {each("plan 1", "allow 0")}")
    expect files_in("shore").has("latest-2")
  })
}

test "a damaged mark is mended, unless a restored catalog needs it" with scenarios {
  with_office(() => {
    backup = contents_of("shore/catalog")
    seal(after)
    intact = snapshot("shore")
    damage("shore/latest-3")
    if each(true, false) {
      write_file("shore/catalog", backup)
      expect run_command("office shore allow 1000") == refused(`"shore/latest-3" is damaged`)
      write_file("shore/latest-3", "")
    } else {
      expect ok("office shore export") == after
    }

    _ = ok("office shore allow 1000")
    expect snapshot("shore") == intact
  })
}

test "an earlier release's mark brings its edition back, even with no sound full copy" (how: Damage)
    with scenarios {
  with_office(() => {
    backup = contents_of("shore/catalog")
    seal(after)
    intact = snapshot("shore")
    write_file("shore/catalog", backup)
    write_file("shore/latest-3", "")
    damage(path_of(0, 3), how)
    _ = ok("office shore allow 1000")
    expect snapshot("shore") == intact
  })
}

type BackupEvent = sealed | reported | backed_up | restored_catalog | restored_every_file

test "whichever backup is copied over the office, no edition is lost or numbered twice" (
  events: List<BackupEvent>,
) with scenarios {
  with_empty_office(allowance: 1000, () => {
    var latest = 0, backup = snapshot("shore")
    for event in events.first_items(20) {
      match event {
        :sealed => {
          latest += 1
          seal(long_table(latest))
        }
        :reported => _ = ok("office shore report Kwai {latest / 2}")
        :backed_up => backup = snapshot("shore")
        :restored_catalog => write_file("shore/catalog", backup["shore/catalog"])
        :restored_every_file => restore(backup)
      }
    }

    _ = ok("office shore allow 1000")
    expect ok("office shore status").starts_with("latest edition: {latest}\n")
    for edition in 1..=latest {
      expect ok("office shore export {edition}") == long_table(edition)
      expect planned_bytes(edition) == least_bytes_on_disk(edition, latest)
    }
  })
}

test "whatever failed in its seal, an edition that was announced outlasts an older catalog"
    with scenarios {
  with_office(() => {
    backup = contents_of("shore/catalog")
    sealing = simulate(() => run_command("office shore seal after.csv"))
    was_announced = sealing.exit_code == 0 or ok("office shore plan 2").contains("2 to 3")
    scenarios.power_loss()
    write_file("shore/catalog", backup)
    _ = ok("office shore report Kwai 1")
    expect ok("office shore export") == if was_announced { after } else { storm }
  })
}

// Fails to seal a draft, on a disk that has room for its patch but not for its full copy.
fn fail_to_seal(csv: Str) {
  write_file("draft.csv", csv)
  room = scenarios.main_host().edit_disk(disk => replace(edit disk.free_bytes, 700))
  expect run_command("office shore seal draft.csv").stderr.ends_with(": the disk is full\n")
  scenarios.main_host().edit_disk(disk => disk.free_bytes = room)
}

fn never_sealed(edition: Int) -> CommandResult {
  refused("\"{path_of(edition - 1, edition)}\" isn't the patch that was sealed")
}

test "a restore doesn't pass off a failed seal's draft as a sealed edition" with scenarios {
  with_empty_office(allowance: 0, () => {
    seal(long_table(1))
    fail_to_seal(draft_table(2))
    backup = snapshot("shore")
    latest = each(2, 3)
    for edition in 2..=latest { seal(long_table(edition)) }
    sealed = snapshot("shore")

    restore(backup)
    restored = snapshot("shore")
    expect run_command("office shore report Kwai 1") == never_sealed(2)
    expect snapshot("shore") == restored

    write_file(path_of(1, 2), sealed[path_of(1, 2)])
    _ = ok("office shore report Kwai 1")
    for edition in 1..=latest {
      expect ok("office shore export {edition}") == long_table(edition)
    }
  })
}

// Before each edition is sealed, a draft of it may fail, and the office is backed up.
data Day { has_draft: Bool, is_restored: Bool }

test "whatever backups hold, a change takes back just what was sealed, or names the wrong patch" (
  days: [Day; 4],
  is_newest_first: Bool,
  is_earlier_release: Bool,
) with scenarios {
  with_empty_office(allowance: 1000, () => {
    var backups = List<Snapshot>()
    for held, day in days {
      _ = ok("office shore report Kwai {held / 2}")
      if day.has_draft { fail_to_seal(draft_table(held + 1)) }
      if day.is_restored { backups.push(snapshot("shore")) }
      seal(long_table(held + 1))
    }

    sealed = snapshot("shore")
    if is_earlier_release { write_file("shore/latest-4", "") }
    if is_newest_first { backups.reverse() }
    for backup in backups { restore(backup) }

    // Each patch that was replaced is named in turn, until it's put back.
    for edition in 1..=4 {
      path = path_of(edition - 1, edition)
      restored = snapshot("shore")
      if restored[path] == sealed[path] { continue }
      for change in ["seal next.csv", "report Kwai 0", "retire Kwai", "allow 0"] {
        outcome = run_command("office shore {change}")
        expect outcome == never_sealed(edition) and snapshot("shore") == restored
      }

      write_file(path, sealed[path])
    }

    expect ok("office shore seal next.csv") == "nothing has changed since edition 4\n"
    for edition in 1..=4 {
      expect ok("office shore export {edition}") == long_table(edition)
    }
  })
}

test "however a draft's seal was cut off, a backup of it changes no sealed edition" with scenarios {
  with_office(() => {
    _ = simulate(() => run_command("office shore seal calm.csv"))
    (backup, is_listed) = (snapshot("shore"), ok("office shore export") == calm)
    scenarios.power_loss()
    has_lasted = ok("office shore export") == calm
    seal(after)
    restore(backup)

    restored = snapshot("shore")
    if has_lasted or not backup.has(path_of(2, 3)) {
      _ = ok("office shore report Kwai 1")
      expect ok("office shore export 3") == if has_lasted { calm } else { after }
      expect ok("office shore export") == after
    } else if is_listed {
      for command in ["report Kwai 1", "export 3", "plan 0"] {
        expect run_command("office shore {command}")
          == refused("the catalog in shore lists a shore/parts/2-3.patch that was never sealed")
      }

      expect snapshot("shore") == restored
    } else {
      expect run_command("office shore report Kwai 1") == never_sealed(3)
      expect snapshot("shore") == restored
    }
  })
}
