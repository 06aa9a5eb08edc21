// Asking again for what didn't come.
import server/scenarios { CommandResult, run_command, write_file }
import ./harness {
  accept_plan, calm, damage, ok, receive_all, refused, runs_in, seal, send, snapshot, status_with,
  with_empty_office, with_fleet, with_ship,
}

test "a ship asks again for the parcel that was garbled" with scenarios {
  with_empty_office(allowance: 100000, () => {
    seal(calm)
    accept_plan("kwai", 0)
    expect ok("office shore send plan --out post --max-size 200") == "sent 170 bytes in 3 parcels\n"

    write_file("garbled.parcel", "x".repeat(150))
    expect run_command("ship kwai receive post/3.parcel garbled.parcel post/1.parcel post/3.parcel")
      == CommandResult {
        ..refused(`"garbled.parcel" isn't a parcel, or is damaged`),
        stdout: "received 98 bytes\n"
          + "holds edition 0, with 1 step left to edition 1 and 98 of 170 bytes fetched\n",
      }

    expect ok("ship kwai request --out ask") == "requested 72 bytes\n"
    expect ok("office shore send ask --out again --max-size 164") == "sent 72 bytes in 2 parcels\n"

    expect receive_all("kwai", "again").starts_with("received 72 bytes\n")
    expect ok("ship kwai request --out ask") == "requested 0 bytes\n"
    _ = ok("ship kwai apply")
    expect ok("ship kwai export") == calm
    expect ok("ship kwai request --out ask") == "requested 0 bytes\n"
    expect ok("office shore send ask --out no --max-size 164") == "sent 0 bytes in 0 parcels\n"
  })
}

test "a request never expires, and isn't a report" with scenarios {
  with_fleet(() => {
    accept_plan("kwai", 3)
    _ = ok("ship kwai fetch shore --max-bytes 50")
    expect ok("ship kwai request --out ask") == "requested 72 bytes\n"
    _ = ok("office shore retire kwai")
    seal(calm)

    office = snapshot("shore")
    send("ask", "post", 1000)
    expect snapshot("shore") == office and runs_in("post") == [(6, 50, 72)]
    _ = receive_all("kwai", "post")
    expect ok("ship kwai apply").starts_with("applied shortcut 3 to 6\n")
  })
}

test "answering a request needs only the parts that it has gaps in" with scenarios {
  with_ship(() => {
    _ = ok("ship kwai fetch shore --max-bytes 110")
    _ = ok("ship kwai request --out ask")
    damage("shore/parts/3-4.patch")
    expect ok("office shore send ask --out post --max-size 999") == "sent 100 bytes in 1 parcel\n"
  })
}

test "a request is kept out of the ship's folder, and isn't taken for another file" with scenarios {
  with_ship(() => {
    expect run_command("ship kwai request").exit_code == 2
    expect run_command("ship kwai request --out kwai/{each("ship", "downloads/ask")}")
      == refused("a request can't be saved in the ship's folder")
    expect run_command("ship shore request --out ask")
      == refused("no ship has accepted a plan in shore")

    expect ok("ship kwai request --out ask") == "requested 210 bytes\n"
    expect run_command("ship kwai accept ask") == refused(`"ask" isn't a plan, or is damaged`)
    send("ask", "post", 200)
    damage("ask")
    for file in ["ask", "post/1.parcel"] {
      expect run_command("office shore send {file} --out again --max-size 200")
        == refused("\"{file}\" isn't a plan or a request, or is damaged")
    }
  })
}

test "the answer to a request is enough, even if a receive was cut off and then the power"
    with scenarios {
  with_ship(() => {
    send("plan", "post", 200)
    _ = simulate(() => run_command("ship kwai receive post/2.parcel"))
    _ = ok("ship kwai request --out ask")
    scenarios.power_loss()
    send("ask", "again", 200)
    expect receive_all("kwai", "again").ends_with(status_with(210))
  })
}
