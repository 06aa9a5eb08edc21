// Packing parts into parcels.
import server/scenarios { check_concurrent, run_command, write_file }
import ./harness {
  after, calm, contents_of, damage, files_in, finishes, large_table, ok, parcels_in, path_of,
  planned_bytes, refused, runs_in, seal, snapshot, with_fleet, with_office, with_ship,
}

test "a plan is sent in step order and then byte order, in parcels that fit" with scenarios {
  with_ship(() => {
    expect ok("office shore send plan --out post --max-size 200") == "sent 210 bytes in 4 parcels\n"
    expect runs_in("post") == [(4, 0, 72), (4, 72, 33), (5, 0, 72), (5, 72, 33)]
    expect files_in("post").all(name => contents_of("post/{name}").size <= 200)
    expect parcels_in("post").flat_map(parcel => copy parcel.contents)
      == [3, 4].flat_map(from => contents_of(path_of(from, from + 1)))

    expect ok("office shore send plan --out tiny --max-size 129")
      == "sent 210 bytes in 210 parcels\n"
    expect ok("office shore send plan --out whole --max-size {each(233, Int.max_value())}")
      == "sent 210 bytes in 2 parcels\n"
  })
}

test "a plan may need one parcel, or none" with scenarios {
  with_office(() => {
    (held, sent) = each((1, "128 bytes in 1 parcel"), (2, "0 bytes in 0 parcels"))
    _ = ok("office shore plan {held} --out plan")
    expect ok("office shore send plan --out new/post --max-size 1000") == "sent {sent}\n"
    expect files_in("new/post").size == 2 - held
  })
}

test "a count of parcels has no commas" with scenarios {
  with_office(() => {
    seal(large_table())
    size = planned_bytes(0)
    expect ok("office shore send plan --out post --max-size 280")
      == "sent {size} bytes in 1014 parcels\n"
  })
}

test "send needs both options, room for a byte, and an empty folder of its own" with scenarios {
  with_ship(() => {
    for options in ["--out post", "--max-size 200", "--out post --max-size 128"] {
      expect run_command("office shore send plan {options}").exit_code == 2
    }

    office = snapshot("shore")
    for out in ["shore", "shore/post", "kwai/../shore/parts/post"] {
      expect run_command("office shore send plan --out {out} --max-size 200")
        == refused("parcels can't be saved in the office's folder")
    }

    write_file("post/.note", "")
    expect run_command("office shore send plan --out post --max-size 200")
      == refused("parcels need an empty folder, and post isn't one")
    expect files_in("post") == [".note"] and snapshot("shore") == office
  })
}

test "a dropped or damaged part is made again for send, to the same parcels" with scenarios {
  with_fleet(() => {
    (held, path) = each((3, "shore/parts/3-6.patch"), (0, "shore/parts/0-6.patch"))
    _ = ok("office shore plan {held} --out plan")
    healthy = ok("office shore send plan --out healthy --max-size 200")
    if each(true, false) { damage(path) } else { seal(calm) }
    office = snapshot("shore")
    expect ok("office shore send plan --out post --max-size 200") == healthy
    expect parcels_in("post") == parcels_in("healthy") and snapshot("shore") == office
  })
}

test "send writes no parcel if it can't have all that it needs" with scenarios {
  with_ship(() => {
    _ = ok("office rival init --allowance 1000")
    expect run_command("office rival send plan --out post --max-size 200")
      == refused("this office doesn't have the plan's patch 3 to 4")

    // The first step is sound, and only the second is blocked.
    for (path, message) in [
      ("shore/parts/4-5.patch", `"shore/parts/4-5.patch" is damaged`),
      ("shore/catalog", "the catalog in shore is damaged"),
      ("plan", `"plan" isn't a plan or a request, or is damaged`),
    ] {
      damage(path)
      expect run_command("office shore send plan --out post --max-size 200") == refused(message)
    }

    expect files_in("post") == []
  })
}

test "the office isn't held up while a send reads a part, or makes it again" with scenarios {
  with_office(() => {
    _ = ok("office shore plan 0 --out plan")
    if each(true, false) { seal(after) }
    scenarios.set_disk_fault(:stalled("shore/parts"))
    sending = scenarios.start_command("office shore send plan --out post --max-size 200")
    expect sending.wait_for_exit(1m) is none
    expect finishes("office shore plan 1")
    scenarios.set_disk_fault(:ok)
    expect sending.wait_for_exit(1m) == 0 and runs_in("post") == [(2, 0, 72), (2, 72, 67)]
  })
}

test "the office goes on working while a send is stuck at its parcels" with scenarios {
  with_office(() => {
    _ = ok("office shore plan 0 --out plan")
    scenarios.set_disk_fault(:slow(10s))
    sending = scenarios.start_command("office shore send plan --out post --max-size 200")
    expect scenarios.becomes_true(1m, () => files_in("post").has("1.parcel"))
    scenarios.set_disk_fault(:stalled("post"))

    for command in ["seal after.csv", "report Kwai 1", "plan 1"] {
      expect finishes("office shore {command}")
    }

    expect sending.wait_for_exit(1h) is none
    scenarios.set_disk_fault(:ok)
    expect sending.wait_for_exit(1m) == 0 and runs_in("post") == [(2, 0, 72), (2, 72, 67)]
  })
}

test "a send can run beside a change, or another send to the same folder" with scenarios {
  with_fleet(() => {
    _ = ok("office shore plan 3 --out plan")
    send = "office shore send plan --out post --max-size"
    check_concurrent("{send} 200", each("{send} 180", "office shore allow 0"))
  })
}

test "whatever fails, the parcels that send reports survive a power cut" with scenarios {
  with_office(() => {
    _ = ok("office shore plan 0 --out plan")
    sending = simulate(() => run_command("office shore send plan --out post --max-size 200"))
    scenarios.power_loss()
    if sending.exit_code == 0 { expect runs_in("post") == [(2, 0, 72), (2, 72, 67)] }
  })
}
