// Which plans a ship takes up, which are old mail, and which it refuses.
import codec
import server/scenarios { check_all_or_nothing, check_concurrent, run_command, write_file }
import ./harness {
  ShipCommand, accept_plan, after, calm, draft_table, files_in, finish_plan, long_table, ok,
  pieces_aboard, read_plan, receive_all, refused, restore, seal, send, ship_reads, snapshot, storm,
  with_empty_office, with_fleet, with_office, with_ship,
}

test "a new plan keeps what has been downloaded" with scenarios {
  with_ship(() => {
    _ = ok("ship kwai fetch shore --max-bytes 150")
    seal(long_table(6))
    accept_plan("kwai", 3)
    expect ok("ship kwai fetch shore").starts_with("fetched 165 bytes\n")
    expect ok("ship kwai apply --max-steps 2").contains("holds edition 5, with 1 step left")
  })
}

test "a new plan removes what it has no use for, even what a failed fetch left" with scenarios {
  with_ship(() => {
    _ = ok("ship kwai fetch shore --max-bytes 50")
    expect files_in("kwai/downloads").size == 1

    // A power cut may bring back a piece that was removed, which is only removed again.
    _ = simulate(except: [:power_loss], () => run_command("ship kwai fetch shore"))
    seal(calm)
    accept_plan("kwai", 3)
    expect files_in("kwai") == ["ship"]
  })
}

// Starts with the ship of `with_ship` once it holds edition 4, and has 45 bytes of patch 4 to 5.
fn with_ship_under_way(scene: fn()) {
  with_ship(() => {
    _ = ok("ship kwai fetch shore --max-bytes 150")
    _ = ok("ship kwai apply")
    scene()
  })
}

const status_under_way =
  "holds edition 4, with 1 step left to edition 5 and 45 of 105 bytes fetched\n"

test "a late plan's other steps become the plan, and keep what has arrived" with scenarios {
  with_ship_under_way(() => {
    expect ok("ship kwai accept plan") == "skipped patch 3 to 4\n{status_under_way}"

    seal(long_table(6))
    _ = ok("office shore plan 3 --out late")
    expect ok("ship kwai accept late")
      == "skipped patch 3 to 4\n"
        + "holds edition 4, with 2 steps left to edition 6 and 45 of 210 bytes fetched\n"
    expect ok("ship kwai request --out ask") == "requested 165 bytes\n"
    expect ok("ship kwai fetch shore --max-bytes 65").starts_with("fetched 65 bytes\n")
    send("late", "post", 999)
    expect receive_all("kwai", "post").starts_with("received 100 bytes\nskipped post/1.parcel\n")
    expect ok("ship kwai apply")
      == "applied patch 4 to 5\napplied patch 5 to 6\nholds edition 6, with no steps left\n"
    expect ok("ship kwai export") == long_table(6)
  })
}

test "a late plan's full copy of a later edition replaces the ship's plan" with scenarios {
  with_ship_under_way(() => {
    _ = ok("office shore plan 0 --out late")
    expect ok("ship kwai accept late")
      .starts_with("holds edition 4, with 1 step left to edition 5 and 0 of")
    expect pieces_aboard("kwai") == []
    _ = ok("ship kwai fetch shore")
    expect ok("ship kwai apply") == "applied full copy of 5\nholds edition 5, with no steps left\n"
    expect ok("ship kwai export") == long_table(5)
  })
}

test "a plan that comes again after it was finished is skipped" with scenarios {
  with_empty_office(allowance: 0, () => {
    seal(calm)
    accept_plan("kwai", 0)
    finish_plan("kwai")
    expect ok("ship kwai accept plan")
      == "skipped full copy of 1\nholds edition 1, with no steps left\n"
    expect ok("ship kwai request --out ask") == "requested 0 bytes\n"
  })
}

test "old mail leaves the ship its plan and its downloads" with scenarios {
  with_office(() => {
    (start, skipped) = each((0, "skipped full copy of 2\n"), (1, "skipped patch 1 to 2\n"), (2, ""))
    _ = ok("office shore plan {start} --out old")
    seal(long_table(3))
    accept_plan("kwai", 0)
    finish_plan("kwai")
    seal(long_table(4))
    accept_plan("kwai", 3)
    _ = ok("ship kwai fetch shore --max-bytes 50")

    aboard = snapshot("kwai")
    expect ok("ship kwai accept old")
      == "{skipped}holds edition 3, with 1 step left to edition 4 and 50 of 105 bytes fetched\n"
    expect snapshot("kwai") == aboard
  })
}

test "a new ship keeps its download when an older plan comes" with scenarios {
  with_empty_office(allowance: 0, () => {
    seal(calm)
    expect ok("office shore plan 0 --out older")
      == "edition 0 to 1: 170 bytes in 1 step\n  full copy of 1: 170 bytes\n"
    seal(after)
    accept_plan("kwai", 0)

    status = "holds edition 0, with 1 step left to edition 2 and 120 of 170 bytes fetched\n"
    expect ok("ship kwai fetch shore --max-bytes 120") == "fetched 120 bytes\n{status}"
    expect ok("ship kwai accept older") == status
  })
}

test "a plan that ends before the ship's is old mail, even with no steps" with scenarios {
  with_office(() => {
    accept_plan("kwai", 0)
    finish_plan("kwai")
    _ = ok("office shore plan 2 --out no-steps")
    seal(long_table(3))
    _ = ok("office shore plan 0 --out full-copy")
    for edition in 4..=5 { seal(long_table(edition)) }
    accept_plan("kwai", 2)
    _ = ok("ship kwai fetch shore")

    (aboard, status) = (snapshot("kwai"), ok("ship kwai status"))
    expect ok("ship kwai accept {each("full-copy", "no-steps")}") == status
    expect snapshot("kwai") == aboard
    expect ok("ship kwai apply").ends_with("holds edition 5, with no steps left\n")
  })
}

test "an older late plan skips just the steps that are past, unless it's refused" with scenarios {
  with_ship_under_way(() => {
    _ = ok("office shore report kwai 3")
    _ = ok("office shore plan 3 --out shortcut")
    seal(long_table(6))
    _ = ok("office shore plan 4 --out newer")
    status = ok("ship kwai accept newer")
    expect status.ends_with(" to edition 6 and 45 of 210 bytes fetched\n")

    aboard = snapshot("kwai")
    expect ok("ship kwai accept plan") == "skipped patch 3 to 4\n{status}"
    expect run_command("ship kwai accept shortcut") == refused(
      "the plan is for edition 3, but this ship holds 4, and can't use its shortcut 3 to 5"
    )
    expect snapshot("kwai") == aboard
  })
}

test "a ship refuses a plan for a later edition, or from another office" with scenarios {
  with_ship(() => {
    _ = ok("office shore plan 4 --out later")
    expect run_command("ship kwai accept later")
      == refused("the plan is for edition 4, but this ship holds 3")

    _ = ok("office rival init --allowance 1000")
    for csv in ["calm", "storm", "after", "calm"] { _ = ok("office rival seal {csv}.csv") }
    _ = ok("office rival plan 3 --out theirs")
    expect run_command("ship kwai accept theirs")
      == refused("the plan is for another office's edition 3")
    expect run_command("ship kwai fetch rival")
      == refused("this office doesn't have the plan's patch 3 to 4")

    finish_plan("kwai")
    expect ok("ship kwai accept plan")
      == "skipped patch 3 to 4\nskipped patch 4 to 5\nholds edition 5, with no steps left\n"
    expect ok("ship kwai export") == long_table(5)
  })
}

test "a plan that skips a step is stopped by the patch itself" with scenarios {
  with_ship(() => {
    var plan = read_plan("plan")
    _ = plan.steps.remove(0)
    write_file("plan", plan.encode())
    _ = ok("ship kwai accept plan")
    _ = ok("ship kwai fetch shore")
    expect run_command("ship kwai apply") == refused("the patch 4 to 5 is for another edition")
    expect ok("ship kwai export") == long_table(3)
  })
}

test "a late plan is refused if its shortcut passes over the ship's edition" with scenarios {
  with_fleet(() => {
    _ = ok("office shore plan 3 --out late")
    accept_plan("aranui", 4)
    _ = ok("ship aranui fetch shore --max-bytes 50")

    aboard = snapshot("aranui")
    expect run_command("ship aranui accept late") == refused(
      "the plan is for edition 3, but this ship holds 4, and can't use its shortcut 3 to 6"
    )
    expect snapshot("aranui") == aboard

    finish_plan("aranui")
    expect ok("ship aranui accept late")
      == "skipped shortcut 3 to 6\nholds edition 6, with no steps left\n"
  })
}

// The rival's `plan 3` in the next test, as a release before fingerprints wrote it.
const earlier_plan =
  "gvRhAZ2Cdmv5rANYIP0ZGtUo14m5lzfVZ89vwysIj5b7s06V+Y7wX1LbwZ+7ogRhCrgVh6v8+gQDWCA6zZiisxWO"
    + "+gCeSvHLRp5xsVN7Yu076tL8omsZCmFenhhpBQRYIJ2BAUKAvage13zpyh657590ezvC6Qgmqlwgt+zNuEZDGGnz"
    + "zAMYrPToXXwaaRA6uxZWjJ0kKAa7U+IL9WrnM4pFSA=="

test "an earlier release's late plan from another office is taken, and stopped by its patch"
    with scenarios {
  with_ship_under_way(() => {
    _ = ok("office rival init --allowance 0")
    for edition in 1..=5 { seal(long_table(10 + edition), office: "rival") }

    write_file("theirs", codec.from_base64(earlier_plan) else panic("it's base64"))
    _ = ok("ship kwai accept theirs")
    expect run_command("ship kwai fetch shore")
      == refused("this office doesn't have the plan's patch 4 to 5")
    _ = ok("ship kwai fetch rival")
    expect run_command("ship kwai apply") == refused("the patch 4 to 5 is for another edition")
    expect ok("ship kwai export") == long_table(4)
  })
}

test "another office's late plan is refused, and so is a rebuilt office's" with scenarios {
  with_ship_under_way(() => {
    // The rival has the same first three editions, as one that was rebuilt from a backup would.
    _ = ok("office rival init --allowance 0")
    for csv in [calm, storm, long_table(3), draft_table(4)] { seal(csv, office: "rival") }
    if each(true, false) { seal(draft_table(5), office: "rival") }
    _ = ok("office rival plan {each(0, 3)} --out theirs")

    aboard = snapshot("kwai")
    expect run_command("ship kwai accept theirs")
      == refused("the plan is for another office's edition 4")
    expect snapshot("kwai") == aboard
  })
}

type Held = Int where 1 <= it <= 4

test "wherever two offices' editions differ, a plan is taken only if the ship's is the same in both" (
  differs: [Bool; 5],
  held: Held,
  has_shortcuts: Bool,
) with scenarios {
  with_empty_office(allowance: 0, () => {
    for edition in 1..=held { seal(long_table(edition)) }
    accept_plan("kwai", 0)
    finish_plan("kwai")
    aboard = snapshot("kwai")

    _ = ok("office rival init --allowance {if has_shortcuts { 1000 } else { 0 }}")
    for latest in 1..=5 {
      csv = if differs[latest - 1] { draft_table(latest) } else { long_table(latest) }
      seal(csv, office: "rival")
      if latest == 1 { _ = ok("office rival report Taporo 1") }
      for start in 0..=min(held, latest) {
        steps = ok("office rival plan {start} --out theirs")
        outcome = run_command("ship kwai accept theirs")
        if latest >= held and differs[held - 1] {
          expect outcome == refused("the plan is for another office's edition {held}")
        } else if latest <= held {
          expect outcome.exit_code == 0
        } else if held > 1 and steps.contains("shortcut 1 to {latest}") {
          expect outcome.stderr.ends_with("can't use its shortcut 1 to {latest}\n")
        } else {
          expect outcome.exit_code == 0 and outcome.stdout.contains("left to edition {latest}")
          restore(aboard)
        }

        expect snapshot("kwai") == aboard
      }
    }
  })
}

test "whatever fails, a late plan is accepted whole or not at all" with scenarios {
  with_ship_under_way(() => {
    seal(long_table(6))
    _ = ok("office shore plan {each(0, 3)} --out late")
    check_all_or_nothing("ship kwai accept late", reads: ship_reads)
  })
}

test "whatever fails, a plan that comes again loses nothing that has arrived" with scenarios {
  with_ship_under_way(() => {
    send("plan", "post", 200)
    _ = ok("ship kwai receive post/4.parcel")
    _ = simulate(() => run_command("ship kwai accept plan"))
    scenarios.power_loss()
    expect ok("ship kwai fetch shore").starts_with("fetched 27 bytes\n")
    _ = ok("ship kwai apply")
    expect ok("ship kwai export") == long_table(5)
  })
}

test "a late plan and another command at once act as if one ran first" with scenarios {
  with_ship_under_way(() => {
    _ = ok("ship kwai fetch shore --max-bytes {each(0, 60)}")
    send("plan", "post", 200)
    seal(long_table(6))
    _ = ok("office shore plan 3 --out late")
    check_concurrent("ship kwai accept late", each(ShipCommand.all).arguments, reads: ship_reads)
  })
}
