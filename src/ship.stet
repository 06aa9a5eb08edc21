// A ship's folder:
//
//   ship        the edition that it holds, and the steps of its plan that are left
//   downloads/  what has arrived of those steps
//
// The rows and the steps share one file, so a step is applied and crossed off at the same moment.
import bytes { Bytes }
import error
import io
import ./checked
import ./downloads { Downloads, piece_size }
import ./editions { Edition, Patch, Table }
import ./folders
import ./office/serving { Source }
import ./parcels { Parcel }
import ./planner { Part, end_of, reached }
import ./plans { Plan }
import ./requests { Request, Wanted }
import ./runs { are_apart, size_of }

pub data State { held: Table, steps: List<Part> }

State is Bytes { is_saved = true }

// Other commands wait for an open ship.
pub type Ship { folder: Path, pub readonly state: State, downloads: Downloads, lock: io.Lock }

// A run that was cut off may have left its plan or its last piece visible, but not yet on the disk.
// No command may report those, or build on them, while a power cut could still take them away.
fn Ship.new(folder: Path, take state: State, take lock: io.Lock) -> Ship {
  downloads = Downloads.open("{folder}/downloads")
  downloads.sync()
  io.sync(folder)
  Ship { folder, state, downloads, lock }
}

pub fn open(folder: Path) -> Ship {
  lock = io.lock("{folder}/")
  Ship(folder, read_state(folder), lock)
}

// This takes no lock, so the crew can read the table during a long download.
pub fn read_state(folder: Path) -> State {
  load(folder) else fail error.other("no ship has accepted a plan in {folder}")
}

// An empty or missing folder is a new ship, which holds edition 0.
pub fn open_or_start(folder: Path) -> Ship {
  lock = folders.make_and_lock(folder)
  state = load(folder) else {
    folders.check_empty(folder, "a new ship needs")
    State { held: Table.empty(), steps: [] }
  }

  Ship(folder, state, lock)
}

fn load(folder: Path) -> State? {
  file = io.read("{folder}/ship") catch io.Error { reason: :missing, .. } { return none }
  state = checked.decode<State>(file)
    else fail error.other("the table in {folder} is damaged, so start again in an empty folder")
  state
}

fn Ship.save(edit self) {
  io.save("{@folder}/ship", checked.encode(@state))
  @downloads.keep_only(@state.steps)
}

// The plan takes the place of the ship's, unless it's refused or is old mail. Returns the steps
// that were skipped because it came late.
pub fn Ship.accept(edit self, plan: Plan) -> List<Part> {
  spec own = old @state.held.edition
  spec is_late = plan.start.number < own.number
  spec ahead = if is_late { plan.steps.filter(step => step.to > own.number) } else { plan.steps }
  spec passes_over = ahead.first() is some(next) and next.from != 0 and next.from != own.number
  spec fits = plan.start == own or (is_late and not plan.contradicts(own) and not passes_over)
  spec ends_sooner = reached(plan.start.number, plan.steps) < reached(own.number, old @state.steps)
  spec is_old_mail = ends_sooner or (is_late and ahead.is_empty())

  // It takes the steps ahead from a plan that fits its edition, unless that's old mail. Any other
  // plan costs it no step and no byte, and is refused if it doesn't fit.
  claim if fits and not is_old_mail {
    Ship.save called and @state.steps == ahead and succeeds == (Ship.save returned _)
  } else {
    Ship.save never called
      and @state.steps == old @state.steps
      and identical(@downloads, old @downloads)
      and succeeds == fits
  }

  // It touches no file, except to save those steps.
  claim never uses files except [Ship.save]
  claim before Ship.save(ship) { ship.state.steps == ahead }

  // Only a late plan has steps to skip.
  claim if succeeds {
    if is_late {
      result == plan.steps.filter(step => step.to <= own.number)
    } else {
      result.is_empty()
    }
  }

  // A late plan gives the ship no step that leads back, or that it was told had been skipped.
  claim if succeeds and is_late and Ship.save called {
    every step in @state.steps { step.to > own.number and not result.has(step) }
  }

  // Whatever had arrived of the steps left is still there.
  claim if succeeds {
    every step in @state.steps, at: Int {
      @downloads.has(step, at) == (old @downloads).has(step, at)
    }
  }

  held = @state.held.edition
  (skipped, left) = plan.split_at(held.number)
  check_fit(plan, held, left)
  if not @is_old_mail(plan, left) {
    @state.steps = left
    @save()
  }

  skipped
}

// Refuses a plan that's no use to a ship at this edition. `left` is the steps that it wouldn't
// skip.
fn check_fit(plan: Plan, held: Edition, left: [Part]) {
  if plan.contradicts(held) {
    fail error.other("the plan is for another office's edition {held.number}")
  }

  mismatch: LogLine =
    "the plan is for edition {plan.start.number}, but this ship holds {held.number}"
  if plan.start.number > held.number { fail error.other(mismatch) }

  // A shortcut that passes over the ship's edition could be downloaded, but never applied.
  if plan.is_late_for(held.number)
      and left.first() is some(next)
      and next.from != 0
      and next.from != held.number {
    fail error.other("{mismatch}, and can't use its {next}")
  }
}

// A plan is old mail if it's late and has no steps left, or if it ends before the ship's own.
fn Ship.is_old_mail(self, plan: Plan, left: [Part]) -> Bool {
  held = @state.held.edition.number
  (plan.is_late_for(held) and left.is_empty())
    or end_of(plan.start.number, plan.steps) < end_of(held, @state.steps)
}

pub fn Ship.received(self, part: Part) -> Size { @downloads.received(part) }

// Downloads what the plan still lacks, in order, and returns how many bytes that was.
pub fn Ship.fetch(edit self, office_folder: Path, max_bytes: Size?) -> Int {
  claim if succeeds and max_bytes is some(limit) { result <= limit }

  // An interruption loses at most 64 KiB, as no more is copied until that has been saved. The
  // number is written out, so that `piece_size` can't move it.
  claim before Downloads.add(_, _, _, piece) { piece.size <= 65_536 and Downloads.add never failed }

  // Every byte is in its place, in contents that were found to match the part.
  claim before Downloads.add(_, part, offset, piece) { was_checked(part, offset, piece) }

  // It writes and removes nothing but the pieces of its downloads.
  claim never uses files except [files.read, io.lock, Downloads.add, Downloads.remove_where]

  var fetched = 0
  for part in @state.steps {
    lacking = size_of(@downloads.gaps(part))
    count = if max_bytes is some(limit) { min(lacking, limit - fetched) } else { lacking }
    if count > 0 { download(edit @downloads, office_folder, part, count) }

    fetched += count
    if count < lacking { break }

    // Damage is best found now, while the link is up.
    _ = @downloads.verified(part)
  }

  fetched
}

pub spec fn was_checked(part: Part, offset: Int, piece: [u8]) -> Bool {
  any Part.matches(checked, contents) returned true {
    checked == part and contents.slice(offset, offset + piece.size) == piece
  }
}

// Copies the earliest `count` bytes that the part lacks.
fn download(edit downloads: Downloads, office_folder: Path, part: Part, count: Size) {
  source = Source.open(office_folder)
  contents = source.read(part)
  var left = count
  for gap in downloads.gaps(part) {
    end = min(gap.end, gap.start + left)
    for offset in gap.start..end by piece_size {
      downloads.add(part, offset, contents[offset..min(offset + piece_size, end)])
    }

    left -= end - gap.start
  }
}

// Returns how many of the parcel's bytes were new, or none if its part isn't among the steps left.
pub fn Ship.receive(edit self, parcel: Parcel) -> Int? {
  claim if succeeds { (result is none) == not @state.steps.has(parcel.part) }
  claim if succeeds and @state.steps.has(parcel.part) {
    every at in parcel.offset..parcel.offset + parcel.contents.size {
      @downloads.has(parcel.part, at)
    }
  }

  if @state.steps.has(parcel.part) { @downloads.fill_from(parcel) } else { none }
}

// Ends a `receive`. It checks each step that has all arrived, and goes on past a damaged one.
pub fn Ship.check_downloads(edit self, edit problems: List<LogLine>) {
  for step in @state.steps {
    if @downloads.received(step) < step.size { continue }
    _ = @downloads.verified(step) catch e { problems.push("{e}") }
  }
}

pub fn Ship.request(self) -> Request {
  // It asks for every byte that a step lacks, and for no other.
  claim if succeeds {
    every part: Part, at: Int {
      result.asks_for(part, at)
        == (@state.steps.has(part) and 0 <= at < part.size and not @downloads.has(part, at))
    }
  }

  claim if succeeds {
    every step in result.wanted { are_apart(step.gaps) }
  }

  steps = @state.steps.map(part => Wanted { part, gaps: @downloads.gaps(part) })
  Request { wanted: steps.filter(step => not step.gaps.is_empty()) }
}

// Applies the steps that have arrived, and saves the ship after each. Returns those steps.
pub fn Ship.apply(edit self, max_steps: Size?) -> List<Part> {
  var applied = List<Part>()
  while applied.size != max_steps and @state.steps.first() is some(next) {
    step = copy next
    if @downloads.received(step) < step.size { break }
    @apply_first(step)
    applied.push(step)
  }

  // A run that was cut off may have left its last step visible, but not yet on the disk.
  if applied.is_empty() { @save() }
  applied
}

fn Ship.apply_first(edit self, step: Part) {
  // The ship is saved only with the table that a patch gave, and never after one was refused.
  claim before Ship.save(ship) {
    last Table.patched returned next and identical(ship.state.held, next)
  }

  // The patch is the one that the plan names, and it's tried on the ship's own table.
  claim before Table.patched(held, patch) {
    identical(held, old @state.held)
      and last Downloads.verified returned contents
      and step.matches(contents)
      and Patch.decode(contents) is some(decoded)
      and identical(decoded, patch)
  }

  patch = Patch.decode(@downloads.verified(step)) else fail error.other("the {step} can't be read")
  held = replace(edit @state.held, Table.empty())
  @state.held = held.patched(patch) catch e { fail error.other("the {step} {e.message}") }
  _ = @state.steps.remove(0)
  @save()
}
