// Downloading from the office's folder, which goes on working meanwhile.
import server/scenarios { check_concurrent, read_file_bytes, remove_file, run_command }
import ./harness {
  accept_plan, after, calm, contents_of, damage, files_in, finishes, large_table, long_table, ok,
  pieces_aboard, seal, storm, with_fleet, with_office, with_ship,
}

test "a ship catches up a little at a time" with scenarios {
  with_ship(() => {
    expect ok("ship kwai fetch shore --max-bytes 100")
      == "fetched 100 bytes\n"
        + "holds edition 3, with 2 steps left to edition 5 and 100 of 210 bytes fetched\n"
    expect not ok("ship kwai apply").contains("applied")
    expect ok("ship kwai export") == long_table(3)

    expect ok("ship kwai fetch shore --max-bytes 10").starts_with("fetched 10 bytes\n")
    expect ok("ship kwai apply")
      == "applied patch 3 to 4\n"
        + "holds edition 4, with 1 step left to edition 5 and 5 of 105 bytes fetched\n"
    expect ok("ship kwai export") == long_table(4)

    expect ok("ship kwai fetch shore").starts_with("fetched 100 bytes\n")
    expect ok("ship kwai apply") == "applied patch 4 to 5\nholds edition 5, with no steps left\n"
    expect ok("ship kwai export") == long_table(5)
  })
}

test "a fetch copies only the bytes that are lacking, earliest first" with scenarios {
  with_office(() => {
    accept_plan("aranui", 0)
    for _ in 0..4 { _ = ok("ship aranui fetch shore --max-bytes 25") }
    for name in pieces_aboard("aranui") {
      if name.contains(".0.") or name.contains(".50.") { remove_file("aranui/downloads/{name}") }
    }

    expect ok("ship aranui fetch shore --max-bytes 30")
      == "fetched 30 bytes\n"
        + "holds edition 0, with 1 step left to edition 2 and 80 of 139 bytes fetched\n"
    expect pieces_aboard("aranui").map(name => "{name[65..]}")
      == ["0.piece", "25.piece", "50.piece", "75.piece"]
    expect not ok("ship aranui apply").contains("applied")

    expect ok("ship aranui fetch shore").starts_with("fetched 59 bytes\n")
    _ = ok("ship aranui apply")
    expect ok("ship aranui export") == storm
  })
}

test "an interrupted download repeats at most 64 KiB" with scenarios {
  with_office(() => {
    seal(large_table())
    accept_plan("aranui", 0)

    // The ship's disk fills up, once this many bytes have arrived.
    whole = contents_of("shore/parts/0-3.patch")
    arrived = each(65_537, 131_071, whole.size - 1)
    room = scenarios.main_host().edit_disk(disk => replace(edit disk.free_bytes, arrived))
    interrupted = run_command("ship aranui fetch shore")
    expect interrupted.exit_code == 1 and interrupted.stderr.ends_with(": the disk is full\n")
    scenarios.power_loss()
    scenarios.main_host().edit_disk(disk => disk.free_bytes = room)

    // The rest comes from the same file, or from a copy that the office has to make again.
    if each(true, false) { seal(calm) }
    fetched = ok("ship aranui fetch shore").words().get(1)?.to_int() else panic("it gives a count")
    expect fetched - (whole.size - arrived) <= 65_536
    _ = ok("ship aranui apply")
    expect ok("ship aranui export") == large_table()
  })
}

test "a ship can finish a full copy that the office has since dropped" with scenarios {
  with_office(() => {
    accept_plan("aranui", 0)
    _ = ok("ship aranui fetch shore --max-bytes 100")
    seal(after)
    expect read_file_bytes("shore/parts/0-2.patch") is none
    expect ok("ship aranui fetch shore").starts_with("fetched 39 bytes\n")
    _ = ok("ship aranui apply")
    expect ok("ship aranui export") == storm
  })
}

test "a ship's shortcut gives the latest rows, even if it's dropped halfway" with scenarios {
  with_fleet(() => {
    accept_plan("kwai", 3)
    _ = ok("ship kwai fetch shore --max-bytes 50")
    _ = ok("office shore allow {each(0, 1000)}")
    _ = ok("ship kwai fetch shore")
    expect ok("ship kwai apply") == "applied shortcut 3 to 6\nholds edition 6, with no steps left\n"
    expect ok("ship kwai export") == long_table(5)
  })
}

test "a ship can fetch while the office drops its shortcut" with scenarios {
  with_fleet(() => {
    accept_plan("kwai", 3)
    (fetch, drop) = ("ship kwai fetch shore", "office shore allow 0")
    (first, second) = each((fetch, drop), (drop, fetch))
    check_concurrent(first, second, reads: ["ship kwai status", "office shore status"])
  })
}

test "the crew can read the table while a download is stuck" with scenarios {
  with_ship(() => {
    scenarios.set_disk_fault(:stalled("shore"))
    _fetching = scenarios.start_command("ship kwai fetch shore")
    scenarios.wait(1s)
    expect ok("ship kwai export") == long_table(3)
    scenarios.set_disk_fault(:ok)
  })
}

test "the office goes on working while a download is stuck partway through a part" with scenarios {
  with_office(() => {
    seal(large_table())
    accept_plan("aranui", 0)

    // The part is still kept, or a later seal has dropped it and it has to be made again.
    is_kept = each(true, false)
    if not is_kept { seal(calm) }
    expect files_in("shore/parts").has("0-3.patch") == is_kept

    // The download crawls until its first piece has arrived, and then hangs.
    scenarios.set_disk_fault(:slow(10s))
    fetching = scenarios.start_command("ship aranui fetch shore")
    expect scenarios.becomes_true(1m, () => pieces_aboard("aranui").size == 1)
    scenarios.set_disk_fault(:stalled("aranui"))

    for command in ["seal after.csv", "report Kwai 1", "plan 1"] {
      expect finishes("office shore {command}")
    }

    expect fetching.wait_for_exit(1h) is none and pieces_aboard("aranui").size == 1
    scenarios.set_disk_fault(:ok)
    expect fetching.wait_for_exit(1m) == 0
    expect ok("ship aranui apply")
      == "applied full copy of 3\nholds edition 3, with no steps left\n"
    expect ok("ship aranui export") == large_table()
  })
}

test "the office isn't held up while a fetch reads a part, or makes it again" with scenarios {
  with_office(() => {
    accept_plan("aranui", 0)
    if each(true, false) { damage("shore/parts/0-2.patch") }
    if each(true, false) { seal(after) }

    // A plan needs the office to itself, but reads none of its parts.
    scenarios.set_disk_fault(:stalled("shore/parts"))
    fetching = scenarios.start_command("ship aranui fetch shore")
    expect fetching.wait_for_exit(1m) is none
    expect finishes("office shore plan 1")
    scenarios.set_disk_fault(:ok)
    expect fetching.wait_for_exit(1m) == 0
  })
}
