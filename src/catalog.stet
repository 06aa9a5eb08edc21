// What the office has published. A part's file counts only once it's listed here.
import bytes { Bytes }
import ./editions { Digest, Edition, Table }
import ./planner { Part, bytes_of, cheapest_route, is_route }
import ./plans { Plan, fingerprint_of }

// An edition, and the patch that leads to it from the one before.
pub data Sealed { digest: Digest, patch: Part }

pub type Catalog {
  pub readonly allowance: Size,
  pub readonly sealed: List<Sealed> = [],  // Edition 1 is first.
  pub readonly full_copy: Part? = none,    // This is of the latest edition.
  pub readonly shortcuts: List<Part> = [],
  pub readonly is_best_choice: Bool = true,     // No other shortcuts would save the fleet more.
  pub readonly fleet: Map<Text, Size> = Map(),  // The edition that each ship last reported.
}
  claim @shortcuts.sum(part => part.size) <= @allowance

  // The sealed patches lead from edition 0 to the latest with no gap, and nothing lies beyond it.
  claim every i in 0..@sealed.size { @sealed[i].patch.from == i and @sealed[i].patch.to == i + 1 }
  claim every part in @shortcuts { part.to <= @sealed.size }
  claim if @full_copy is some(part) { part.to <= @sealed.size }
  claim every _, held in @fleet { held <= @sealed.size }

  // A sealed edition is never changed or dropped.
  claim every method { (old @sealed).is_prefix_of(@sealed) }

pub Catalog is Bytes { is_saved = true }

pub fn Catalog.new(allowance: Size) -> Catalog { Catalog { allowance } }

pub fn Catalog.latest(self) -> Size { @sealed.size }

pub fn Catalog.edition(self, number: Size) -> Edition {
  require number <= @latest()

  if number == 0 { return Table.empty().edition }
  Edition { number, digest: @sealed[number - 1].digest }
}

// Returns every part that a ship can download. Edition 1's patch is also its full copy.
pub fn Catalog.kept(self) -> List<Part> {
  claim every part: Part {
    result.has(part)
      == (@sealed.any(sealed => sealed.patch == part) or @shortcuts.has(part) or @full_copy == part)
  }

  var parts = @sealed.map(sealed => sealed.patch) + @shortcuts
  if @full_copy is some(part) { parts.push_unique(part) }
  parts
}

pub fn Catalog.plan(self, held: Size) -> Plan {
  proved require held <= @latest()

  // There always is a plan, unless a route would pass 2^56 bytes.
  claim terminates
  claim never panics except [planner.add_sizes]
  claim result.start == @edition(held)
  claim is_route(result.steps, @kept(), held, @latest())
  claim every other: List<Part> {
    if is_route(other, @kept(), held, @latest()) { bytes_of(result.steps) <= bytes_of(other) }
  }

  // However late it comes, it tells each of this office's editions from another's.
  claim every aboard: Edition {
    if held <= aboard.number <= @latest() {
      own = @edition(aboard.number)
      if result.contradicts(aboard) {
        aboard != own
      } else {
        fingerprint_of(aboard.digest) == fingerprint_of(own.digest)
      }
    }
  }

  kept = @kept()

  // There's a route, since the sealed patches alone are one.
  prove is_route(@sealed[held..].map(sealed => sealed.patch), kept, held, @latest())
  steps = cheapest_route(kept, held, @latest()) else panic("every sealed patch is kept")
  fingerprints = @sealed[held..].map(sealed => fingerprint_of(sealed.digest))
  Plan { start: @edition(held), steps, fingerprints }
}

pub fn Catalog.seal(edit self, digest: Digest, patch: Part) {
  require patch.from == @latest() and patch.to == patch.from + 1
  claim @sealed == old @sealed + [Sealed { digest, patch }]

  @sealed.push(Sealed { digest, patch })
}

// The shortcuts were chosen by a prediction of their sizes. If that was ever too low, those that
// don't fit are left out, since no shortcut is worth stopping a seal for, and `status` then doesn't
// call the choice the best.
pub fn Catalog.keep(edit self, full_copy: Part, chosen: [Part], is_best_choice: Bool) {
  proved require full_copy.from == 0 and full_copy.to == @latest()
  proved require every part in chosen { part.to <= @latest() }
  claim never panics
  claim @full_copy == full_copy and every part in @shortcuts { chosen.has(part) }
  claim if bytes_of(chosen) <= @allowance {
    @shortcuts == chosen and @is_best_choice == is_best_choice
  } else {
    not @is_best_choice
  }

  var fitting = List<Part>(), room = @allowance
  for done, part in chosen {
    invariant bytes_of(fitting) + room == @allowance and fitting.size <= done

    if part.size > room { continue }
    room -= part.size
    fitting.push(part)
  }

  @is_best_choice = is_best_choice and fitting.size == chosen.size
  (@full_copy, @shortcuts) = (full_copy, fitting)
}

// The shortcuts have to be chosen again after this.
pub fn Catalog.allow(edit self, allowance: Size) {
  claim @allowance == allowance

  @shortcuts.clear()
  @allowance = allowance
}

pub fn Catalog.report(edit self, ship: Str, held: Size) {
  require held <= @latest()
  claim @fleet.get(ship) == held
  claim every other: Text {
    other == ship or @fleet.get(other) == (old @fleet).get(other)
  }

  @fleet[ship] = held
}

// Returns false if there's no such ship.
pub fn Catalog.retire(edit self, ship: Str) -> Bool {
  claim result == (old @fleet).has(ship) and not @fleet.has(ship)
  claim every other: Text {
    other == ship or @fleet.get(other) == (old @fleet).get(other)
  }

  @fleet.swap_remove(ship) is not none
}
