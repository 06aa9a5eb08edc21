// A ship's folder, when it's damaged, when a command is cut off, and when two come at once.
import server/scenarios { check_all_or_nothing, check_concurrent, run_command }
import ./harness {
  ShipCommand, calm, damage, finish_plan, long_table, ok, pieces_aboard, receive_all, refused, seal,
  send, ship_reads, storm, with_office, with_ship,
}

test "a ship notices damage, and folders that aren't what it was told" with scenarios {
  with_ship(() => {
    expect run_command("ship kwai fetch kwai")
      == refused(`"kwai" isn't an office, since it has no catalog`)
    expect run_command("ship shore accept plan")
      == refused("a new ship needs an empty folder, and shore isn't one")

    damage("plan")
    expect run_command("ship kwai accept plan") == refused(`"plan" isn't a plan, or is damaged`)

    _ = ok("ship kwai fetch shore --max-bytes 50")
    damage("kwai/downloads/{pieces_aboard("kwai")[0]}")
    expect run_command("ship kwai fetch shore")
      == refused("the download of patch 3 to 4 was damaged, so fetch it again")
    expect pieces_aboard("kwai") == []
    finish_plan("kwai")
    expect ok("ship kwai export") == long_table(5)

    damage("kwai/ship")
    expect run_command("ship kwai export")
      == refused("the table in kwai is damaged, so start again in an empty folder")
  })
}

test "whatever fails, a ship accepts a plan or applies a step whole or not at all" with scenarios {
  with_ship(() => {
    _ = ok("ship kwai fetch shore --max-bytes 150")
    seal(calm)
    _ = ok("office shore plan 3 --out plan")
    check_all_or_nothing("ship kwai {each("accept plan", "apply")}", reads: ship_reads)
  })
}

test "whatever fails, a new ship can start" with scenarios {
  with_office(() => {
    _ = ok("office shore plan 0 --out plan")
    simulate(() => _ = run_command("ship aranui accept plan"))
    _ = ok("ship aranui accept plan")
    finish_plan("aranui")
    expect ok("ship aranui export") == storm
  })
}

test "whatever fails, a ship holds a whole edition and can carry on" with scenarios {
  with_ship(() => {
    last_apply = simulate(() => {
      _ = run_command("ship kwai fetch shore --max-bytes 40")
      _ = run_command("ship kwai fetch shore")
      run_command("ship kwai apply")
    })

    scenarios.power_loss()
    held = ok("ship kwai export")
    expect [3, 4, 5].any(edition => held == long_table(edition))
    if last_apply.stdout.contains("holds edition 5") { expect held == long_table(5) }

    finish_plan("kwai")
    expect ok("ship kwai export") == long_table(5)
  })
}

test "bytes that have arrived outlast a cut-off accept and a power cut" with scenarios {
  with_ship(() => {
    _ = ok("ship kwai fetch shore --max-bytes 10")
    seal(long_table(6))
    _ = ok("office shore plan 3 --out newer")
    send("newer", "post", 999)
    is_by_mail = each(true, false)
    _ = simulate(only: [:crash, :error], () => run_command("ship kwai accept newer"))
    told = if is_by_mail { receive_all("kwai", "post") } else { ok("ship kwai fetch shore") }
    scenarios.power_loss()
    _ = ok("ship kwai apply")
    expect ok("ship kwai export") == long_table(if told.contains("315 of 315") { 6 } else { 5 })
  })
}

test "whichever command was cut off, what the next one says has arrived outlasts a power cut"
    with scenarios {
  with_ship(() => {
    _ = ok("ship kwai fetch shore --max-bytes 110")
    send("plan", "post", 200)
    _ = ok("office shore plan 3 --out older")
    seal(long_table(6))
    _ = ok("office shore plan 3 --out plan")

    cut_off = each(ShipCommand.accept, :fetch, :receive, :apply)
    next =
      each("status", "accept older", "fetch shore --max-bytes 0", "receive post/1.parcel", "apply")
    _ = simulate(only: [:crash, :error], () => run_command(cut_off.arguments))
    told = ok("ship kwai {next}")
    scenarios.power_loss()
    expect told.ends_with(ok("ship kwai status"))
  })
}

test "two of a ship's commands at once act as if one ran first" (
  first: ShipCommand,
  second: ShipCommand,
) with scenarios {
  with_ship(() => {
    _ = ok("ship kwai fetch shore --max-bytes 190")
    send("plan", "post", 200)
    check_concurrent(first.arguments, second.arguments, reads: ship_reads)
  })
}
