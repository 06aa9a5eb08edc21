// Finds the best choice of shortcuts by branch and bound.
//
// Ships that meet at an edition do best to go on together, so a choice comes down to one next step
// from each edition that ships reach. The search tries them all, from the oldest edition on.
import /src/history { Span }
import ./demand { Choice, Demand }

// `is_best` is false if the search ran out of steps, so that a better choice may exist.
pub data Found { choice: Choice, is_best: Bool }

type Search {
  floors: List<Int>,   // No choice gets a ship from this edition to the latest in fewer bytes.
  waiting: List<Int>,  // How many ships hold each edition, or have been led to it.
  shortcuts: List<Span> = [],
  best: Choice,
  steps_left: Int,
}

// Returns the best choice that it finds in `max_steps`, which is `known` unless one beats that.
pub fn search(demand: Demand, take known: Choice, max_steps: Int) -> Found {
  proved require demand.fits(known)
  claim demand.fits(result.choice)

  floors = floors_of(demand)
  var least = 0
  for edition, ships in demand.ships { least += ships * floors[edition] }

  waiting = demand.ships.map(ships => Int(ships)) + [0]
  var state = Search { floors, waiting, best: known, steps_left: max_steps }
  state.go_on(demand, 0, demand.allowance, least)
  Found { choice: state.best, is_best: state.steps_left >= 0 }
}

// Supposes that every shortcut that fits by itself is kept.
fn floors_of(demand: Demand) -> List<Int> {
  var floors = List.filled(demand.latest(), Int(demand.full_copy)) + [0]
  for from in reverse 0..demand.latest() {
    for to in from + 1..=demand.latest() {
      if demand.storage(from, to) > demand.allowance { continue }
      floors[from] = min(floors[from], demand.size(from, to) + floors[to])
    }
  }

  floors
}

// The steps from the editions before `start` have been settled, and leave `room` for others. With
// those steps, the fleet can't download fewer bytes than `least`.
fn Search.go_on(edit self, demand: Demand, start: Int, room: Int, least: Int) {
  proved require 0 <= room and demand.stored_by(@shortcuts) + room == demand.allowance
  proved require demand.fits(@best)
  claim demand.fits(@best) and @shortcuts == old @shortcuts

  if least >= @best.download or @steps_left < 0 { return }

  latest = demand.latest()
  @steps_left -= latest - start
  from = start + (@waiting[start..latest].find_where(ships => ships > 0) else {
    @best = demand.choice(@shortcuts)
    return
  })

  ships = @waiting[from]
  others = least - ships * @floors[from]
  for to in reverse from + 1..=latest {
    invariant demand.fits(@best) and @shortcuts == old @shortcuts

    storage = demand.storage(from, to)
    if storage > room { continue }

    is_shortcut = to > from + 1
    if is_shortcut { @shortcuts.push(Span { from, to }) }
    @waiting[to] += ships
    @go_on(demand, from + 1, room - storage, others + ships * (demand.size(from, to) + @floors[to]))
    @waiting[to] -= ships
    if is_shortcut { _ = @shortcuts.pop() }
  }

  @go_on(demand, from + 1, room, others + ships * demand.full_copy)
}
