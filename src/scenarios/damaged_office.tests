// Fetching from an office whose parts are damaged.
import server/scenarios { read_file_bytes, run_command, write_file }
import /src/planner { Part, total_size }
import ./harness {
  Damage, accept_plan, after, bytes_aboard, calm, contents_of, damage, files_in, finish_plan,
  large_table, long_table, ok, path_of, pieces_aboard, read_plan, refused, restore, seal, snapshot,
  storm, with_empty_office, with_fleet, with_office, with_ship,
}

test "a ship doesn't pay for the office's damaged file" with scenarios {
  with_empty_office(allowance: 100000, () => {
    for csv in [calm, after] { seal(csv) }
    for ship in ["kwai", "aranui"] { accept_plan(ship, 0) }

    write_file("shore/parts/0-2.patch", "x".repeat(170))
    expect ok("ship kwai fetch shore")
      == "fetched 170 bytes\n"
        + "holds edition 0, with 1 step left to edition 2 and 170 of 170 bytes fetched\n"
    _ = ok("ship kwai apply")
    expect ok("ship kwai export") == after

    write_file("shore/parts/1-2.patch", "x".repeat(106))
    expect run_command("ship aranui fetch shore --max-bytes 50")
      == refused(`"shore/parts/1-2.patch" is damaged`)
    expect pieces_aboard("aranui") == []
  })
}

test "damage in a later piece costs a resumed download nothing" with scenarios {
  with_office(() => {
    seal(large_table())
    accept_plan("aranui", 0)
    whole = contents_of("shore/parts/0-3.patch")
    damage("shore/parts/0-3.patch")
    _ = ok("ship aranui fetch shore --max-bytes 100000")
    expect ok("ship aranui fetch shore").starts_with("fetched {whole.size - 100_000} bytes\n")
    _ = ok("ship aranui apply")
    expect ok("ship aranui export") == large_table()
  })
}

test "a full copy that can't be read is made again too" with scenarios {
  with_office(() => {
    accept_plan("aranui", 0)
    scenarios.main_host().edit_disk(disk => disk.denied = ["shore/parts/0-2.patch"])
    finish_plan("aranui")
    expect ok("ship aranui export") == storm
  })
}

test "a ship keeps what it has while a sealed patch is damaged, and then carries on"
    with scenarios {
  with_ship(() => {
    _ = ok("ship kwai fetch shore --max-bytes 110")
    damage("shore/parts/4-5.patch")
    expect run_command("ship kwai fetch shore") == refused(`"shore/parts/4-5.patch" is damaged`)
    expect ok("ship kwai status").ends_with(" 110 of 210 bytes fetched\n")

    damage("shore/parts/4-5.patch")  // This flips the bit back.
    expect ok("ship kwai fetch shore").starts_with("fetched 100 bytes\n")
    _ = ok("ship kwai apply")
    expect ok("ship kwai export") == long_table(5)
  })
}

test "the full copy of edition 1 is a sealed patch, so it can't be made again" with scenarios {
  with_empty_office(allowance: 1000, () => {
    seal(calm)
    accept_plan("kwai", 0)
    if each(true, false) { seal(storm) }
    damage("shore/parts/0-1.patch")
    expect run_command("ship kwai fetch shore") == refused(`"shore/parts/0-1.patch" is damaged`)
  })
}

// Returns the damaged files that a step can't be fetched without, oldest first.
fn files_in_the_way(step: Part, damaged: Set<Text>) -> List<Text> {
  own = path_of(step.from, step.to)
  if read_file_bytes(own) is not none and not damaged.has(own) { return [] }
  if step.to == step.from + 1 { return [own] }
  List.filled_by(step.to, from => path_of(from, from + 1)).filter(path => damaged.has(path))
}

// The allowance that gives each kind of plan from edition 3.
table Route           | allowance: Int {
  full_copy           | 0
  patch_then_shortcut | 105
  shortcut            | 1000
}

test "whichever of the office's parts are damaged, a ship gets no bad byte and loses no good one" (
  route: Route,
  is_dropped: Bool,
  earlier_bytes: u8,
  max_bytes: u8?,
  damage_to_last_step: Damage?,
  other_damage: List<(u8, Damage)>,
) with scenarios {
  with_fleet(() => {
    _ = ok("office shore allow {route.allowance}")
    accept_plan("kwai", 3)
    plan = read_plan("plan")
    if is_dropped { seal(calm) }
    _ = ok("ship kwai fetch shore --max-bytes {earlier_bytes}")
    had = bytes_aboard("kwai")

    // A twin of the ship fetches while the office is still healthy.
    for name in files_in("kwai") { write_file("twin/{name}", contents_of("kwai/{name}")) }

    limit = if max_bytes is some(count) { "--max-bytes {count}" } else { "" }
    healthy = run_command("ship twin fetch shore {limit}")

    backup = snapshot("shore")
    paths = backup.keys().filter(path => path.ends_with(".patch"))
    var damage_by_path =
      Map.of(other_damage.first_items(3), ((at, how)) => (paths[Int(at) % paths.size], how))
    final = plan.steps[plan.steps.size - 1]
    if damage_to_last_step is some(how) and not is_dropped {
      damage_by_path[path_of(final.from, final.to)] = how
    }

    for path, how in damage_by_path { damage(path, how) }

    // The fetch stops at the first step that the twin got bytes of, and that has a file in its way.
    var in_the_way = List<Text>(), reached = had, end = 0
    for step in plan.steps {
      end += step.size
      goal = min(end, bytes_aboard("twin"))
      if goal <= reached { continue }
      in_the_way = files_in_the_way(step, Set.of(damage_by_path.keys()))
      if not in_the_way.is_empty() { break }
      reached = goal
    }

    office = snapshot("shore")
    outcome = run_command("ship kwai fetch shore {limit}")
    expect snapshot("shore") == office
    expect bytes_aboard("kwai") == reached
    if in_the_way.first() is some(path) {
      problem = if damage_by_path[path] is :removed {
        ": no such file or folder"
      } else {
        " is damaged"
      }

      expect outcome == refused("\"{path}\"{problem}")
    } else {
      expect outcome == healthy and outcome.exit_code == 0
    }

    // Had a byte been bad, the part would now be thrown away.
    restore(backup)
    lacking = total_size(plan.steps) - reached
    expect ok("ship kwai fetch shore").starts_with("fetched {lacking} bytes\n")
    _ = ok("ship kwai apply")
    expect ok("ship kwai export") == long_table(5)
  })
}
