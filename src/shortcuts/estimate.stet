// Finds a good choice quickly. The search starts from it, and falls back on it when a history is
// too long to search in full.
import /src/history { Span }
import ./demand { Choice, Demand, Way, dropping_frees, is_kept }

// Prices are in bytes of download for each byte of storage.
const lowest_price = 1e-6
const highest_price = 1e12
const price_rounds = 16

// A ship that would take the full copy gains nothing from shortcuts until it has enough of them, so
// they may never be picked. So this also plans as if the full copy were too large to be of use.
pub fn estimate(demand: Demand) -> Choice {
  claim demand.fits(result)

  choice = by_price(demand)
  every_patch = demand.sizes.sum(from_here => from_here[0])
  if every_patch < demand.full_copy { return choice }

  without_copy = by_price(Demand { ..demand, full_copy: every_patch + 1 })
  rival = topped_up(demand, demand.choice(without_copy.shortcuts))
  if rival.download < choice.download { rival } else { choice }
}

// Looks for the price of storage at which the shortcuts that pay their way just fit. They seldom
// fill the allowance exactly, so it tops up each choice that fits, and the nearest one that doesn't
// once that has been trimmed.
fn by_price(demand: Demand) -> Choice {
  claim demand.fits(result)

  var low = lowest_price, high = highest_price
  var fitting: List<Choice> = [demand.choice([])], too_large: Choice? = none
  for _ in 0..price_rounds {
    invariant every choice in fitting { demand.fits(choice) }

    price = (low * high).sqrt()
    choice = demand.choice(worth_their_price(demand, price))
    if choice.stored <= demand.allowance {
      high = price
      fitting.push_unique(choice)
    } else {
      low = price
      too_large = choice
    }
  }

  if too_large is some(choice) { fitting.push_unique(trimmed(demand, choice)) }
  finished = fitting.map(choice => topped_up(demand, choice))
  finished.min_by(choice => (choice.download, choice.stored)) else panic("keeping none always fits")
}

// Drops the shortcut that saves least for its size, until the rest fit.
fn trimmed(demand: Demand, take start: Choice) -> Choice {
  proved require demand.is_sound(start)
  claim demand.fits(result)

  var choice = start
  while choice.stored > demand.allowance {
    dropped = choice.shortcuts.min_by(span => {
      loss =
        demand.choice(choice.shortcuts.filter(other => other != span)).download - choice.download
      F64(loss) / F64(demand.size(span.from, span.to))
    }) else panic("only shortcuts take storage")

    choice = demand.choice(choice.shortcuts.filter(other => other != dropped))
  }

  choice
}

// The cheapest way to bring every ship from one held edition up to some later edition.
data Gathering {
  cost: F64,
  last_from: Size?,  // Where its last step starts, or none if the oldest ships take the full copy.
}

// Returns the shortcuts for which the download and the price of their storage add up to least,
// among sets in which any two shortcuts are apart or nested. In such a set, the last step that the
// oldest ships take splits the rest in two: those who take it with them, and those that it passes.
fn worth_their_price(demand: Demand, price: F64) -> List<Span> {
  latest = demand.latest()

  // The first edition from each one on that a ship holds, or else the latest.
  var next_held = List.filled(latest + 1, latest)
  for edition in reverse 0..latest {
    next_held[edition] = if demand.ships[edition] > 0 { edition } else { next_held[edition + 1] }
  }

  // `gatherings[oldest][goal]` is for the ships at `oldest..goal`, and is free if there are none.
  var gatherings = List.filled(latest + 1, List<Gathering>())
  gatherings[latest] = List.filled(latest + 1, Gathering { cost: 0.0, last_from: none })
  for oldest in reverse 0..latest {
    if demand.ships[oldest] == 0 { continue }
    gatherings[oldest] = gather(demand, price, oldest, gatherings, next_held)
  }

  var shortcuts = List<Span>(), pending: List<(Int, Int)> = [(0, latest)]
  while pending.pop() is some((start, goal)) {
    oldest = next_held[start]
    if oldest >= goal { continue }
    if gatherings[oldest][goal].last_from is some(from) {
      if goal > from + 1 { shortcuts.push(Span { from, to: goal }) }
      pending.append([(oldest, from), (from + 1, goal)])
    } else {
      pending.push((oldest + 1, goal))
    }
  }

  shortcuts
}

// Returns the gatherings that start at `oldest`, given those that start later.
fn gather(
  demand: Demand,
  price: F64,
  oldest: Size,
  later: [List<Gathering>],
  next_held: [Size],
) -> List<Gathering> {
  latest = demand.latest()
  var row = List.filled(oldest + 1, Gathering { cost: 0.0, last_from: none })
  row.grow_to(latest + 1, Gathering { cost: F64.infinity(), last_from: none })
  row[latest].cost =
    F64(demand.ships[oldest] * demand.full_copy) + later[next_held[oldest + 1]][latest].cost

  var ships = 0
  for from in oldest..latest {
    ships += demand.ships[from]
    passed = later[next_held[from + 1]]
    for goal in from + 1..=latest {
      storage = demand.storage(from, goal)
      if storage > demand.allowance { continue }
      step = F64(ships * demand.size(from, goal)) + price * F64(storage)
      cost = row[from].cost + step + passed[goal].cost
      if cost < row[goal].cost { row[goal] = Gathering { cost, last_from: from } }
    }
  }

  row
}

// Adds the one shortcut that saves most and still fits, for as long as there is one.
fn topped_up(demand: Demand, take start: Choice) -> Choice {
  proved require demand.fits(start)
  claim demand.fits(result)

  var choice = start
  while best_addition(demand, choice) is some(added) {
    choice = demand.choice(choice.shortcuts.filter(span => span.from != added.from) + [added])
  }

  choice
}

// A shortcut takes the place of any that starts at the same edition, and so may use its room.
fn best_addition(demand: Demand, choice: Choice) -> Span? {
  proved require demand.fits(choice)
  claim if result is some(added) {
    demand.stored_by(choice.shortcuts.filter(span => span.from != added.from)) + demand.share(added)
      <= demand.allowance
  }

  latest = demand.latest()
  ways = demand.ways(choice.shortcuts)
  var ends = List.filled_by(latest, from => from + 1)
  for span in choice.shortcuts {
    invariant ends.size == latest
      and every from in 0..latest { is_kept(choice.shortcuts, from, ends[from]) }

    ends[span.from] = span.to
  }

  offers = List.filled_by(latest, from => {
    room = demand.allowance - choice.stored + demand.storage(from, ends[from])
    best_offer(demand, ways, from, room)
  })

  // Each ship saves what it would by going to where an offer starts, and taking it.
  var savings = List.filled(latest, 0)
  for held, ships in demand.ships {
    if ships == 0 { continue }
    var bytes_to = List.filled(latest + 1, ways[held].bytes)
    bytes_to[held] = 0
    for from in held..latest {
      savings[from] += ships * max(ways[held].bytes - bytes_to[from] - offers[from].bytes, 0)
      for to in [from + 1, ends[from]] {
        bytes_to[to] = min(bytes_to[to], bytes_to[from] + demand.size(from, to))
      }
    }
  }

  from = try savings.find_max_by(saving => saving)
  if savings[from] == 0 { return none }
  to = try offers[from].next
  proof dropping_frees(demand, choice.shortcuts, from, ends[from])

  Span { from, to }
}

// Returns the cheapest way on from an edition, if one more shortcut from there may take `room`.
fn best_offer(demand: Demand, ways: [Way], from: Size, room: Int) -> Way {
  claim result == ways[from]
    or (result.next is some(to) and from < to and demand.share(Span { from, to }) <= room)

  var offer = ways[from]
  for to in from + 2..=demand.latest() {
    size = demand.size(from, to)
    if size <= room and size + ways[to].bytes < offer.bytes {
      offer = Way { next: to, bytes: size + ways[to].bytes }
    }
  }

  offer
}
