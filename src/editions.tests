import codec
import ./helpers { Sample }
import ./rows { difference }

fn apia(number: Size, note: Str) -> Table { Table(number, Map.of_pairs([("Apia", "{note}")])) }

fn patch_between(from: Table, to: Table) -> Patch {
  Patch { from: from.edition, to: to.edition, changes: difference(from.rows, to.rows) }
}

test "a patch reads back, and gives the edition that it was made for" (a: Sample, b: Sample) {
  (from, to) = (Table(1, a.rows()), Table(2, b.rows()))
  patch = Patch.decode(patch_between(from, to).encode()) else panic("it reads back")
  patched = from.patched(patch)
  expect patched.edition == to.edition and patched.rows == to.rows
}

test "a patch is refused by another number, and by other rows with the same number" {
  patch = patch_between(apia(1, "open"), apia(2, "closed"))
  expect apia(3, "open").patched(patch) fails :wrong_edition
  expect apia(1, "busy").patched(patch) fails :wrong_edition
  expect apia(2, "closed").patched(patch) fails :wrong_edition
  expect Table.empty().patched(patch) fails :wrong_edition
}

test "a patch whose changes were altered is refused" {
  var patch = patch_between(apia(1, "open"), apia(2, "closed"))
  patch.changes["Niue"] = "open"
  expect apia(1, "open").patched(patch) fails :wrong_result
}

test "a full copy replaces any edition" (held: Sample, latest: Sample) {
  full_copy = patch_between(Table.empty(), Table(9, latest.rows()))
  expect Table(4, held.rows()).patched(full_copy).rows == latest.rows()
}

test "the order of the rows changes neither the digest nor the patch" {
  one = Table(1, Map.of_pairs([("a", "1"), ("b", "2")]))
  other = Table(1, Map.of_pairs([("b", "2"), ("a", "1")]))
  expect one.edition == other.edition
  expect patch_between(Table.empty(), one).encode() == patch_between(Table.empty(), other).encode()
}

test "the digest sees where a key ends" {
  expect digest_of(Map.of_pairs([("ab", "c")])) != digest_of(Map.of_pairs([("a", "bc")]))
}

test "a patch's size is predicted exactly" (patch: Patch) {
  change_bytes = patch.changes.entry_list().sum(entry => change_size(entry.key, entry.value))
  expect patch.encode().size
    == patch_size(patch.from.number, patch.to.number, patch.changes.size, change_bytes)
}

// A plan never expires, so a later release has to make a dropped part again to the very same bytes.
test "a patch's bytes never change" {
  from = Table(1, Map.of_pairs([("Suva", ",open"), ("Apia", ",open")]))
  to = Table(300, Map.of_pairs([("Suva", ",closed"), ("Niue", ",new")]))
  expect codec.hex(sha256.sha256(patch_between(from, to).encode()))
    == "0146e780493b993b5b5aa109fc397eadaab6839777765fae23f909fee6c1f150"
}
