// Starting an office, sealing its editions and reading them back.
import server/scenarios { read_file_bytes, remove_file, run_command, write_file }
import ./harness { after, calm, damage, ok, refused, seal, storm, with_office }

test "every sealed edition can be read back" with scenarios {
  with_office(() => {
    expect ok("office shore seal after.csv") == "sealed edition 3, in a patch of 153 bytes\n"
    expect ok("office shore seal after.csv") == "nothing has changed since edition 3\n"
    expect ok("office shore export") == after
    expect ok("office shore export 0") == ""
    expect ok("office shore export 1") == calm
    expect ok("office shore export 2") == storm
    expect run_command("office shore export 4")
      == refused("there's no edition 4, as the latest is 3")
    expect read_file_bytes("shore/parts/0-2.patch") is none
  })
}

test "the same rows make no new edition, whatever their order, quoting and line endings"
    with scenarios {
  with_office(() => {
    seal(after)
    write_file(
      "again.csv",
      "port,agent,note\r\nSuva,Ana,call ahead\r\n"
        + "\"Apia\",\"Tui\",\"berth 3\"\r\nNiue,Sione,lighters only\r\n",
    )
    expect ok("office shore seal again.csv") == "nothing has changed since edition 3\n"
  })
}

test "the office refuses a bad table, and a folder that isn't its own" with scenarios {
  with_office(() => {
    write_file("bad.csv", "port,agent\nApia,Tui\nApia,Ana\n")
    expect run_command("office shore seal bad.csv")
      == refused(`"bad.csv": line 3: an earlier row has the key Apia`)
    expect run_command("office shore init --allowance 1000")
      == refused(`a new office needs an empty folder, and shore isn't one`)
    expect ok("office shore export") == storm

    remove_file("shore/catalog")
    expect run_command("office shore seal after.csv")
      == refused(`"shore" isn't an office, since it has no catalog`)
    expect run_command("office shore init --allowance 1000").exit_code == 1
  })
}

test "nothing is sealed on top of damage" with scenarios {
  with_office(() => {
    damage("shore/parts/1-2.patch")
    expect run_command("office shore seal after.csv")
      == refused(`"shore/parts/1-2.patch" is damaged`)
    expect ok("office shore export 1") == calm
    damage("shore/catalog")
    expect run_command("office shore export 1") == refused(`the catalog in shore is damaged`)
  })
}

test "whatever fails, a new office can start, and its first edition lasts" with scenarios {
  with_office(() => {
    init = "office new/shore init --allowance 1000"
    first_try = simulate(() => run_command(init))
    if read_file_bytes("new/shore/catalog") is none {
      expect first_try.exit_code != 0
      _ = ok(init)
    }

    _ = ok("office new/shore seal calm.csv")
    scenarios.power_loss()
    expect ok("office new/shore export") == calm
  })
}
