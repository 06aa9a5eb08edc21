import ./checked
import ./helpers { part }

fn with_four_editions(allowance: Size) -> Catalog {
  var catalog = Catalog(allowance)
  for from in 0..4 { catalog.seal([0; 32], part(from, from + 1, 100)) }
  catalog
}

test "shortcuts that just fit are all kept" {
  var catalog = with_four_editions(150)
  is_best = each(true, false)
  catalog.keep(part(0, 4, 300), [part(1, 3, 90), part(2, 4, 60)], is_best)
  expect catalog.shortcuts == [part(1, 3, 90), part(2, 4, 60)]
  expect catalog.is_best_choice == is_best
}

test "a shortcut that turns out too large is left out, and the choice isn't called the best" {
  var catalog = with_four_editions(150)
  catalog.keep(part(0, 4, 300), [part(1, 3, 90), part(1, 4, 61), part(2, 4, 60)], true)
  expect catalog.shortcuts == [part(1, 3, 90), part(2, 4, 60)]
  expect not catalog.is_best_choice
}

data EarlierPlan is Bytes { start: Edition, steps: List<Part> }

test "fingerprints add at most 64 bytes to a plan's file, plus 16 for each edition that it spans" {
  var catalog = with_four_editions(0)
  spanned = each(0, 1, 30, 3000)
  for from in 4..4 + spanned { catalog.seal([255; 32], part(from, from + 1, 100)) }

  plan = catalog.plan(4)
  earlier = checked.encode(EarlierPlan { start: plan.start, steps: plan.steps })
  expect plan.encode().size <= earlier.size + 64 + 16 * spanned
  expect Plan.decode(plan.encode()) == plan
}
