// The mail as a whole, against a plain model that knows each byte.
import server/scenarios { run_command, write_file }
import /src/parcels { Parcel }
import ./harness {
  Damage, contents_of, damage, long_table, ok, parcels_in, receive_all, runs_in, with_ship,
}

// How many bytes each parcel carries.
type Room = Int where 10 <= it <= 120

type Mail =
  | sent_plan(Room)
  | sent_request(Room)
  | delivered(List<(u8, Damage?)>)  // Any parcels that were ever sent, each sound or damaged.
  | fetched(bytes: u8)
  | applied

// A plain model of the ship that `with_ship` starts with, whose two steps have 105 bytes each. A
// byte is known by the edition that its step leads to, and its offset.
data MailModel { held: Int = 3, arrived: Set<(Int, Int)> = Set() }

fn MailModel.lacking(self) -> List<(Int, Int)> {
  var found = List<(Int, Int)>()
  for to in @held + 1..=5 {
    for offset in 0..105 {
      if not @arrived.has((to, offset)) { found.push((to, offset)) }
    }
  }

  found
}

fn MailModel.status(self) -> Text {
  if @held == 5 { return "holds edition 5, with no steps left\n" }
  (steps, size) = if @held == 3 { ("2 steps", 210) } else { ("1 step", 105) }
  arrived = size - @lacking().size
  "holds edition {@held}, with {steps} left to edition 5 and {arrived} of {size} bytes fetched\n"
}

// Puts each byte in the latest parcel if it follows on and there's room, and else in a new one.
fn packed(wanted: [(Int, Int)], room: Int) -> List<(Int, Int, Int)> {
  var runs = List<(Int, Int, Int)>()
  for (to, offset) in wanted {
    if runs.last() is some((step, start, size))
        and (step, start + size) == (to, offset)
        and size < room {
      runs[runs.size - 1].2 += 1
    } else {
      runs.push((to, offset, 1))
    }
  }

  runs
}

// Sends a plan or a request that should ask for just the `wanted` bytes.
fn check_send(file: Str, folder: Str, room: Int, wanted: [(Int, Int)]) {
  expected = packed(wanted, room)
  expect ok("office shore send {file} --out {folder} --max-size {room + 128}")
    == "sent {wanted.size} bytes in {expected.size.with_noun("parcel", "parcels")}\n"
  expect runs_in(folder) == expected
}

fn MailModel.check_request(self, folder: Str, room: Int) {
  expect ok("ship kwai request --out ask") == "requested {@lacking().size} bytes\n"
  gaps = packed(@lacking(), 105).size
  expect contents_of("ask").size <= 128 + 64 * (5 - @held) + 20 * gaps
  check_send("ask", folder, room, @lacking())
}

fn MailModel.check_delivery(edit self, sent: [Parcel], picks: [(u8, Damage?)]) {
  var names = List<Text>(), damaged = List<Text>(), skipped = "", count = 0
  for at, (pick, how) in picks {
    (name, parcel) = ("mail-{at}", copy sent[Int(pick) % sent.size])
    names.push(name)
    write_file(name, parcel.encode())
    if how is some(kind) {
      damage(name, kind)
      damaged.push(name)
    } else if parcel.part.to <= @held {
      skipped.add("skipped {name}\n")
    } else {
      for offset in parcel.offset..parcel.offset + parcel.contents.size {
        if @arrived.add((parcel.part.to, offset)) { count += 1 }
      }
    }
  }

  outcome = run_command("ship kwai receive {names.join(" ")}")
  expect outcome.stdout == "received {count} bytes\n{skipped}{@status()}"
  expect outcome.stderr.lines().map(line => "{line.split('"').get(1) else ""}") == damaged
  expect outcome.exit_code == if damaged.is_empty() { 0 } else { 1 }
}

test "however parcels are lost, repeated, reordered or damaged, a ship does as a plain model does" (
  first_room: Room,
  events: List<Mail>,
  last_room: Room,
) with scenarios {
  with_ship(() => {
    var model = MailModel {}
    check_send("plan", "first", first_room, model.lacking())
    var sent = parcels_in("first")
    for at, event in events.first_items(12) {
      match event {
        :sent_plan(room) => check_send("plan", "post-{at}", room, MailModel {}.lacking())
        :sent_request(room) => model.check_request("post-{at}", room)
        :delivered(picks) => if not picks.is_empty() { model.check_delivery(sent, picks) }
        :fetched(bytes) => {
          earliest = copy model.lacking().first_items(Int(bytes) / 4)
          model.arrived.extend(earliest)
          expect ok("ship kwai fetch shore --max-bytes {bytes / 4}")
            == "fetched {earliest.size} bytes\n{model.status()}"
        }
        :applied => {
          model.held = if model.lacking().first() is some((to, _)) { to - 1 } else { 5 }
          expect ok("ship kwai apply").ends_with(model.status())
        }
      }

      sent.append(parcels_in("post-{at}"))
    }

    model.check_request("last", last_room)
    if not model.lacking().is_empty() {
      expect receive_all("kwai", "last").starts_with("received {model.lacking().size} bytes\n")
    }

    expect ok("ship kwai request --out ask") == "requested 0 bytes\n"
    _ = ok("ship kwai apply")
    expect ok("ship kwai export") == long_table(5)
  })
}
