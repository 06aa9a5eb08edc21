// The files in an office's parts/ folder. Everywhere here, `folder` is the office's own.
import error
import file_changes { SaveBatch }
import io
import sha256
import /src/catalog { Catalog, Sealed }
import /src/editions { Patch, Table }
import /src/history { History, Span }
import /src/planner { Part }

fn file_name(span: Span) -> Text { "{span.from}-{span.to}.patch" }

// Parts that lead between different editions never share a file.
pub proof fn file_names_differ(one: Span, other: Span) {
  claim if file_name(one) == file_name(other) { one.from == other.from and one.to == other.to }
}

pub fn parts_folder(folder: Path) -> Path { "{folder}/parts" }

pub fn path_of(folder: Path, span: Span) -> Path { "{folder}/parts/{file_name(span)}" }

pub fn damaged(path: Path) -> error.Error { error.other("{path} is damaged") }

pub fn read_part(folder: Path, part: Part) -> List<u8> {
  path = path_of(folder, part.span())
  contents = io.read(path, max_bytes: part.size) catch io.Error { reason: :too_large, .. } {
    fail damaged(path)
  }

  if not part.matches(contents) { fail damaged(path) }
  contents
}

fn read_patch(folder: Path, part: Part) -> Patch {
  claim if succeeds {
    any io.read(_, _) returned contents {
      part.matches(contents) and Patch.decode(contents) is some(patch) and identical(patch, result)
    }
  }

  Patch.decode(read_part(folder, part))
    else fail error.other("{path_of(folder, part.span())} isn't a patch")
}

// Whether a history is made of the patches that were read for these editions, in order.
pub spec fn was_read_from(history: History, sealed: [Sealed]) -> Bool {
  history.patches.size == sealed.size and every i in 0..sealed.size {
    any read_patch(_, part) returned patch {
      part == sealed[i].patch
        and identical(patch.changes, history.patches[i])
        and patch.to == history.editions[i + 1]
    }
  }
}

pub fn read_history(folder: Path, editions: [Sealed]) -> History {
  claim if succeeds { was_read_from(result, editions) }

  var history = History()
  for done, sealed in editions {
    invariant was_read_from(history, editions[..done])

    history.add(read_patch(folder, sealed.patch))
  }

  history
}

// Returns the last of these editions.
pub fn read_table(folder: Path, editions: [Sealed]) -> Table {
  read_history(folder, editions).table_at(editions.size)
}

// A part that was `listed` before this change is on the disk already, unless it has been damaged.
pub fn write_part(folder: Path, patch: Patch, listed: [Part] = []) -> Part {
  claim if succeeds {
    result.from == patch.from.number and result.to == patch.to.number
  }

  // Either way that it saves, it writes no file but that part's, and nothing but the patch's bytes.
  claim before io.save(path, contents, _) {
    contents == patch.encode()
      and last path_of(_, span) returned named
      and named == path
      and is_span_of(span, patch)
  }

  claim before SaveBatch.stage(_, parts, name, _, _) {
    is_parts_folder(parts, folder)
      and last file_name(span) returned named
      and named == name
      and is_span_of(span, patch)
  }

  claim before fill_staged(contents, _) { contents == patch.encode() }

  // The entry has the size and the checksum of the patch's bytes, and its file holds them.
  claim if succeeds {
    contents = patch.encode()
    path = path_of(folder, result.span())
    result.size == contents.size
      and result.checksum == sha256.sha256(contents)
      and (io.save(path, contents, true) returned _
        or was_replaced(file_name(result.span()), contents)
        or (listed.has(result)
          and any io.read(from, _) returned found { from == path and found == contents }))
  }

  contents = patch.encode()
  part = part_of(patch, contents)
  if not (listed.has(part) and file_holds(folder, part, contents)) {
    save(folder, part.span(), contents)
  }

  part
}

pub spec fn was_written(part: Part) -> Bool { write_part returned part }

spec fn is_span_of(span: Span, patch: Patch) -> Bool {
  span.from == patch.from.number and span.to == patch.to.number
}

spec fn is_parts_folder(parts: io.Folder, folder: Path) -> Bool {
  any io.Folder.open_to_edit(path) returned opened {
    parts_folder(folder) returned path and opened.name == parts.name
  }
}

// Whether a file was staged under this name, given these bytes just once, and put in its place.
spec fn was_replaced(name: Str, contents: [u8]) -> Bool {
  SaveBatch.stage(name: name) returned _
    and fill_staged(contents: contents) returned _
    and fill_staged.calls.size == 1
    and file_changes.save_many returned _
}

pub fn part_of(patch: Patch, contents: [u8]) -> Part {
  Part {
    from: patch.from.number,
    to: patch.to.number,
    size: contents.size,
    checksum: sha256.sha256(contents),
  }
}

// A file that can't be read is as good as damaged, whatever the reason.
fn file_holds(folder: Path, part: Part, contents: [u8]) -> Bool {
  saved = io.read(path_of(folder, part.span())) catch _ { return false }
  saved == contents
}

// A file keeps its permissions, unless they forbid reading it. `io.save` would then refuse it or
// leave it unreadable, so a new file takes its place.
fn save(folder: Path, span: Span, contents: [u8]) {
  path = path_of(folder, span)
  if not is_forbidden(path) { return io.save(path, contents) }

  parts = io.Folder.open_to_edit(parts_folder(folder))
  options = file_changes.SaveOptions { mode: 0o666, overwrite: :any_file }
  file_changes.save_many(
    (edit batch) => batch.stage(parts, file_name(span), options, add => fill_staged(contents, add))
  )
}

fn is_forbidden(path: Path) -> Bool {
  _ = io.open(path) catch e { return e.reason is :denied }
  false
}

// A claim can't name a call of `add`, so the bytes go through here.
fn fill_staged(contents: [u8], add: fn([u8]) fails io.Error) { add(contents) }

pub fn remove_unlisted(folder: Path, catalog: Catalog) {
  claim before remove_file(_, name) {
    every part in catalog.kept() { name != file_name(part.span()) }
  }

  listed = Set.of(catalog.kept().map(part => file_name(part.span())))
  for name in io.list_names(parts_folder(folder)) {
    if name.ends_with(".patch") and not listed.has(name) { remove_file(folder, name) }
  }

  _ = file_changes.remove_temps(parts_folder(folder))
}

fn remove_file(folder: Path, name: Str) { io.remove("{folder}/parts/{name}") }
