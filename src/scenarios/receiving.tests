// Taking parcels aboard.
import codec
import server/scenarios {
  CommandResult, check_all_or_nothing, read_file_bytes, run_command, write_file,
}
import ./harness {
  accept_plan, contents_of, damage, files_in, long_table, ok, parcels_in, pieces_aboard,
  receive_all, refused, seal, send, ship_reads, snapshot, status_with, storm, with_office,
  with_ship,
}

test "a ship keeps the bytes that it lacks, beyond a gap or in a later step" with scenarios {
  with_ship(() => {
    send("plan", "post", 200)
    send("plan", "small", 178)
    expect ok("ship kwai receive post/4.parcel post/2.parcel post/4.parcel")
      == "received 66 bytes\n{status_with(66)}"
    _ = ok("ship kwai fetch shore --max-bytes 10")

    // These carry bytes 50 to 100 of each step, of which it has those from 72.
    expect ok("ship kwai receive small/2.parcel small/5.parcel")
      == "received 44 bytes\n{status_with(120)}"
    expect ok("ship kwai receive post/3.parcel") == "received 50 bytes\n{status_with(170)}"
    expect ok("ship kwai apply") == status_with(170)

    // A new plan keeps them all.
    seal(long_table(6))
    accept_plan("kwai", 3)
    expect receive_all("kwai", "small").starts_with("received 40 bytes\n")
    expect ok("ship kwai apply").ends_with(" 0 of 105 bytes fetched\n")
    expect ok("ship kwai export") == long_table(5)
  })
}

test "a parcel for no step that's left is skipped, and a bad file is named" with scenarios {
  with_ship(() => {
    send("plan", "post", 200)
    _ = ok("ship kwai fetch shore --max-bytes 105")
    _ = ok("ship kwai apply")
    write_file("old mail", contents_of("post/1.parcel"))
    expect ok("ship kwai receive post/2.parcel 'old mail' post/2.parcel")
      == "received 0 bytes\nskipped post/2.parcel\nskipped old mail\nskipped post/2.parcel\n"
        + "holds edition 4, with 1 step left to edition 5 and 0 of 105 bytes fetched\n"

    damage("post/3.parcel")
    expect run_command("ship kwai receive post/3.parcel lost post post/4.parcel plan post/1.parcel")
      == CommandResult {
        exit_code: 1,
        stdout: "received 33 bytes\nskipped post/1.parcel\n"
          + "holds edition 4, with 1 step left to edition 5 and 33 of 105 bytes fetched\n",
        stderr: """
          catchup: "post/3.parcel" isn't a parcel, or is damaged
          catchup: "lost": no such file or folder
          catchup: "post": it's a folder
          catchup: "plan" isn't a parcel, or is damaged

          """,
      }
  })
}

test "another office's parcel is skipped, though it's between the same editions" with scenarios {
  with_office(() => {
    accept_plan("kwai", 0)
    _ = ok("office rival init --allowance 1000")
    write_file("rival.csv", storm.replace("Tui", "Tua"))
    for csv in ["calm", "rival"] { _ = ok("office rival seal {csv}.csv") }
    _ = ok("office rival plan 0 --out theirs")
    expect ok("office rival send theirs --out post --max-size 999")
      == "sent 139 bytes in 1 parcel\n"
    expect receive_all("kwai", "post").starts_with("received 0 bytes\nskipped post/1.parcel\n")
    expect pieces_aboard("kwai") == []
  })
}

test "receive needs a parcel, and a ship that has accepted a plan" with scenarios {
  with_ship(() => {
    send("plan", "post", 200)
    expect run_command("ship kwai receive").exit_code == 2
    expect run_command("ship post receive post/1.parcel")
      == refused("no ship has accepted a plan in post")
    expect run_command("ship new receive post/1.parcel").exit_code == 1 and files_in("new") == []
  })
}

test "receive throws away a whole step that was damaged aboard, and no other" with scenarios {
  with_ship(() => {
    send("plan", "post", 200)
    _ = ok("ship kwai receive post/1.parcel")
    damage("kwai/downloads/{pieces_aboard("kwai")[0]}")
    expect run_command("ship kwai receive post/2.parcel post/3.parcel post/4.parcel")
      == CommandResult {
        ..refused("the download of patch 3 to 4 was damaged, so fetch it again"),
        stdout: "received 138 bytes\n{status_with(105)}",
      }

    expect receive_all("kwai", "post") == "received 105 bytes\n{status_with(210)}"
    _ = ok("ship kwai apply")
    expect ok("ship kwai export") == long_table(5)
  })
}

test "whatever fails during receive, the ship keeps what it had, and can run it again"
    with scenarios {
  with_ship(() => {
    send("plan", "post", 233)
    send("plan", "small", 178)
    if each(true, false) { _ = ok("ship kwai receive small/2.parcel") }
    had = snapshot("kwai/downloads")
    first_try = simulate(() => run_command("ship kwai receive post/2.parcel post/1.parcel"))
    scenarios.power_loss()
    expect had.all((path, contents) => read_file_bytes(path) == contents)

    // The power cut may have brought back a piece of an earlier plan, which doesn't count.
    checksums = parcels_in("post").map(parcel => codec.hex(parcel.part.checksum))
    var lacking = 210
    for path, contents in snapshot("kwai/downloads") {
      is_in_plan = checksums.any(checksum => path.contains(checksum))
      if is_in_plan and path.ends_with(".piece") { lacking -= contents.size }
    }

    if first_try.exit_code == 0 { expect lacking == 0 }
    expect receive_all("kwai", "post") == "received {lacking} bytes\n{status_with(210)}"
    _ = ok("ship kwai apply")
    expect ok("ship kwai export") == long_table(5)
  })
}

test "a parcel that's received again after a failure survives a power cut" with scenarios {
  with_ship(() => {
    send("plan", "post", 200)
    if each(true, false) { _ = ok("ship kwai receive post/1.parcel") }
    check_all_or_nothing("ship kwai receive post/2.parcel", reads: ship_reads)
  })
}
