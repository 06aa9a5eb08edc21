// What the office knows of its fleet.
import server/scenarios { read_file_bytes, run_command }
import ./harness { accept_plan, finish_plan, ok, refused, with_office }

test "an office that has sealed nothing can still take a report and give a plan" with scenarios {
  with_office(() => {
    _ = ok("office fresh init --allowance 1000")
    _ = ok("office fresh report Kwai 0")
    expect ok("office fresh plan 0") == "edition 0 needs no download\n"
    expect ok("office fresh status").ends_with("  Kwai: edition 0, 0 bytes to download\n")
  })
}

test "the office knows what each ship last reported" with scenarios {
  with_office(() => {
    expect ok("office shore report 'Southern Pearl' 1") == "Southern Pearl holds edition 1\n"
    for report in ["Kwai 1", "Kwai 2", "Aranui 0", "Taporo 2"] {
      _ = ok("office shore report {report}")
    }

    expect ok("office shore retire Taporo") == "retired Taporo\n"
    expect ok("office shore status") == """
      latest edition: 2
      sealed patches: 298 bytes
      full copy: 139 bytes
      shortcuts: 0 of 1000 bytes, the best choice
      ships: 3
        Aranui: edition 0, 139 bytes to download
        Kwai: edition 2, 0 bytes to download
        Southern Pearl: edition 1, 128 bytes to download

      """
    expect read_file_bytes("shore/parts/0-2.patch")?.size == 139
    expect read_file_bytes("shore/parts/1-2.patch")?.size == 128
    expect run_command("office shore retire Taporo") == refused("no ship is named Taporo")
    expect run_command("office shore report Kwai 3")
      == refused("there's no edition 3, as the latest is 2")
    expect run_command("office shore report {each("Kwai -1", "' ' 1", "'a\nb' 1")}").exit_code == 2
  })
}

test "names that differ only in case are two ships" with scenarios {
  with_office(() => {
    for report in ["Kwai 1", "kwai 2"] { _ = ok("office shore report {report}") }
    expect ok("office shore status").ends_with("""
      ships: 2
        Kwai: edition 1, 128 bytes to download
        kwai: edition 2, 0 bytes to download

      """)
  })
}

test "only a report says what a ship holds, and the latest counts even if it's older"
    with scenarios {
  with_office(() => {
    _ = ok("office shore report kwai 2")
    _ = ok("office shore report kwai 0")
    reported = ok("office shore status")
    expect reported.ends_with("ships: 1\n  kwai: edition 0, 139 bytes to download\n")

    accept_plan("kwai", 0)
    finish_plan("kwai")
    expect ok("office shore status") == reported
  })
}
