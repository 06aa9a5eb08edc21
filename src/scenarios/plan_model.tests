// Plans that come late or twice, against a plain model that knows each step.
import server/scenarios { CommandResult, run_command }
import /src/planner { Part }
import ./harness {
  accept_plan, bytes_aboard, finish_plan, long_table, ok, read_plan, seal, snapshot,
  with_empty_office,
}

// A plain model of a ship that only fetches. It has each step left, and how much of it has arrived.
data PlanModel { held: Int, steps: List<(Part, Int)> }

fn PlanModel.status(self) -> Text {
  (final, _) = @steps.last() else return "holds edition {@held}, with no steps left\n"
  left = "{@steps.size.with_noun("step", "steps")} left to edition {final.to}"
  (arrived, size) = (@steps.sum(step => step.1), @steps.sum(step => step.0.size))
  "holds edition {@held}, with {left} and {arrived} of {size} bytes fetched\n"
}

fn PlanModel.check_accept(edit self, file: Str) {
  plan = read_plan(file)
  var skipped = "", left = List<(Part, Int)>(), reached = @held, is_usable = true
  for step in plan.steps {
    if step.to <= @held {
      skipped.add("skipped {step}\n")
      continue
    }

    if step.from != 0 and step.from != reached { is_usable = false }
    reached = step.to
    left.push((step, @steps.first_where(had => had.0 == step)?.1 else 0))
  }

  aboard = snapshot("kwai")
  outcome = run_command("ship kwai accept {file}")
  if plan.start.number > @held or not is_usable {
    expect outcome.exit_code == 1 and outcome.stdout == "" and snapshot("kwai") == aboard
    return
  }

  (its_end, own_end) = (
    plan.steps.last()?.to else plan.start.number,
    @steps.last().map(step => Int(step.0.to)) else @held,
  )
  if its_end >= own_end { @steps = left }
  expect outcome == CommandResult { exit_code: 0, stdout: skipped + @status() }
  expect bytes_aboard("kwai") == @steps.sum(step => step.1)
}

// Fetches up to this many bytes, and applies the first step if that has all arrived.
fn PlanModel.check_progress(edit self, max_bytes: Int) {
  var fetched = 0
  for edit step in @steps {
    count = min(step.0.size - step.1, max_bytes - fetched)
    step.1 += count
    fetched += count
  }

  expect ok("ship kwai fetch shore --max-bytes {max_bytes}")
    == "fetched {fetched} bytes\n{@status()}"
  if @steps.first() is some(step) and step.1 == step.0.size { @held = @steps.remove(0).0.to }
  expect ok("ship kwai apply --max-steps 1").ends_with(@status())
  expect ok("ship kwai export") == long_table(@held)
}

type Latest = Int where 2 <= it <= 5

// The plan that was made while `latest` was the latest edition arrives, and the ship fetches some.
data Delivery { latest: Latest, start: u8, bytes: u8 }

test "however plans are delayed or repeated, a ship does as a plain model does" (
  has_shortcuts: [Bool; 4],
  deliveries: List<Delivery>,
) with scenarios {
  with_empty_office(allowance: 0, () => {
    seal(long_table(1))
    accept_plan("kwai", 0)
    finish_plan("kwai")
    _ = ok("office shore report kwai 1")
    for latest in 2..=5 {
      seal(long_table(latest))
      _ = ok("office shore allow {if has_shortcuts[latest - 2] { 1000 } else { 0 }}")
      for start in 0..=latest {
        _ = ok("office shore plan {start} --out plan-{start}-{latest}")
      }
    }

    // The ship gets ahead of its report.
    var model = PlanModel { held: 1, steps: [] }
    model.check_accept("plan-1-2")
    model.check_progress(1000)
    for delivery in deliveries.first_items(12) {
      model.check_accept("plan-{Int(delivery.start) % (delivery.latest + 1)}-{delivery.latest}")
      model.check_progress(delivery.bytes)
    }

    // Whichever plan it's left with can be finished.
    while not model.steps.is_empty() { model.check_progress(1000) }
  })
}
