// Whole voyages, in which an office and two ships go through generated events.
import server/scenarios { read_file_bytes }
import /src/helpers { Sample }
import ./harness {
  accept_plan, calm, finish_plan, least_bytes_on_disk, ok, planned_bytes, seal, storm, with_office,
}

type Vessel = kwai | aranui

type Event =
  | sealed(Sample)
  | allowed(u8)
  | planned(Vessel)
  | fetched(Vessel, bytes: u8)
  | applied(Vessel)

// The rows that never change make a full copy cost more than a patch or two.
fn csv_of(sample: Sample) -> Text {
  var text = "port,note\n"
  for port, note in sample.rows() { text.add("{port},{note}\n") }
  text + "Suva,{"call ahead ".repeat(30)}\n"
}

// Returns the edition that a ship holds, once it's sure that the ship has that edition's rows.
fn checked_edition(ship: Vessel, sealed: [Text]) -> Int {
  edition = ok("ship {ship} status").cut(',').0.trim_prefix("holds edition ").to_int()
    else panic("a status begins with the edition")
  expect ok("ship {ship} export") == sealed[edition]
  edition
}

// Adds up the files that are neither a sealed patch nor a full copy.
fn shortcut_bytes_on_disk(latest: Int) -> Int {
  var total = 0
  for from in 1..latest {
    for to in from + 2..=latest {
      total += read_file_bytes("shore/parts/{from}-{to}.patch")?.size else 0
    }
  }

  total
}

test "in any order of events, each ship holds a sealed edition, and can reach the latest" (
  events: List<Event>,
) with scenarios {
  with_office(() => {
    var sealed: List<Text> = ["", calm, storm], allowance = 1000
    for ship in Vessel.all { accept_plan(ship.name, 0) }

    for event in events.first_items(20) {
      match event {
        :sealed(sample) => {
          seal(csv_of(sample))
          if sealed.last() != csv_of(sample) { sealed.push(csv_of(sample)) }
        }
        :allowed(half) => {
          allowance = 2 * Int(half)
          _ = ok("office shore allow {allowance}")
        }
        :planned(ship) => {
          finish_plan(ship.name)
          held = checked_edition(ship, sealed)
          _ = ok("office shore report {ship} {held}")
          accept_plan(ship.name, held)
        }
        :fetched(ship, bytes) => _ = ok("ship {ship} fetch shore --max-bytes {bytes}")
        :applied(ship) => _ = ok("ship {ship} apply --max-steps 1")
      }

      expect shortcut_bytes_on_disk(sealed.size - 1) <= allowance
    }

    for ship in Vessel.all {
      accept_plan(ship.name, checked_edition(ship, sealed))
      finish_plan(ship.name)
      expect checked_edition(ship, sealed) == sealed.size - 1
    }

    for edition, text in sealed {
      expect ok("office shore export {edition}") == text
      expect planned_bytes(edition) == least_bytes_on_disk(edition, sealed.size - 1)
    }
  })
}
