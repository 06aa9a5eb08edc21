// Which shortcuts the office keeps, and the plans that it gives.
import server/scenarios { read_file_bytes, run_command, write_file }
import ./harness {
  least_bytes_on_disk, ok, planned_bytes, refused, with_empty_office, with_fleet, with_office,
}

test "a plan takes the patch or the full copy, whichever is smaller" with scenarios {
  with_office(() => {
    expect ok("office shore plan 2") == "edition 2 needs no download\n"
    _ = ok("office shore seal calm.csv")
    _ = ok("office shore seal after.csv")
    expect ok("office shore plan 3 --out plan")
      == "edition 3 to 4: 106 bytes in 1 step\n  patch 3 to 4: 106 bytes\n"
    expect ok("office shore plan 2")
      == "edition 2 to 4: 170 bytes in 1 step\n  full copy of 4: 170 bytes\n"
    expect run_command("office shore plan 5") == refused("there's no edition 5, as the latest is 4")
    expect run_command("office shore plan 3 --out shore/catalog")
      == refused("a plan can't be saved in the office's folder")
  })
}

test "a shortcut that just fits the allowance is kept for the ship that reported" with scenarios {
  with_empty_office(allowance: 106, () => {
    expect ok("office shore seal calm.csv") == "sealed edition 1, in a patch of 170 bytes\n"
    expect ok("office shore report Kwai 1") == "Kwai holds edition 1\n"
    write_file("gale.csv", "port,agent,note\nSuva,Ana,\"closed, for now\"\nApia,Tui,closed\n")
    expect ok("office shore seal gale.csv") == "sealed edition 2, in a patch of 139 bytes\n"
    expect ok("office shore seal after.csv") == "sealed edition 3, in a patch of 153 bytes\n"
    expect ok("office shore seal after.csv") == "nothing has changed since edition 3\n"
    expect ok("office shore status") == """
      latest edition: 3
      sealed patches: 462 bytes
      full copy: 170 bytes
      shortcuts: 106 of 106 bytes, the best choice
        shortcut 1 to 3: 106 bytes
      ships: 1
        Kwai: edition 1, 106 bytes to download

      """

    // The edition that the shortcut passes over is still there.
    expect ok("office shore export 2")
      == "port,agent,note\nApia,Tui,closed\nSuva,Ana,\"closed, for now\"\n"
  })
}

fn kept_shortcuts() -> List<Text> {
  ok("office shore status")
    .lines()
    .filter(line => line.starts_with("  shortcut"))
    .map(line => "{line.trim()}")
}

test "the shortcuts follow the allowance and the fleet" with scenarios {
  with_fleet(() => {
    expect kept_shortcuts() == ["shortcut 3 to 6: 122 bytes", "shortcut 4 to 6: 105 bytes"]

    _ = ok("office shore allow 226")
    expect kept_shortcuts() == ["shortcut 4 to 6: 105 bytes"]
    expect read_file_bytes("shore/parts/3-6.patch") is none
    expect ok("office shore plan 3") == """
      edition 3 to 6: 210 bytes in 2 steps
        patch 3 to 4: 105 bytes
        shortcut 4 to 6: 105 bytes

      """

    _ = ok("office shore report aranui 6")
    expect kept_shortcuts() == ["shortcut 3 to 6: 122 bytes"]
    _ = ok("office shore allow 104")
    expect kept_shortcuts() == []
    expect ok("office shore plan 3").contains("full copy of 6")

    _ = ok("office shore allow 105")
    expect kept_shortcuts() == ["shortcut 4 to 6: 105 bytes"]
    _ = ok("office shore retire kwai")
    expect kept_shortcuts() == []
  })
}

test "every plan is the smallest by the sizes of the office's files" with scenarios {
  with_fleet(() => {
    _ = ok("office shore allow {each(0, 105, 227)}")
    for held in 0..=6 { expect planned_bytes(held) == least_bytes_on_disk(held, 6) }
  })
}

test "an edition that a plan leads to survives a power cut, even if its seal was cut off"
    with scenarios {
  with_office(() => {
    _ = simulate(() => run_command("office shore seal after.csv"))
    promised = ok("office shore plan 0")
    scenarios.power_loss()
    expect ok("office shore plan 0") == promised
  })
}
