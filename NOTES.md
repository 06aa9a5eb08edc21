# Notes

## Open questions
None.

## Rules that must always hold
1. A shortcut gives me exactly the rows that its patches would have given me in order, and has no
   change that was later undone.
2. My ship never applies a patch to the wrong edition.
3. No other way through the kept patches and full copies takes fewer bytes than my plan.
4. The kept shortcuts never take more than the allowance. No others would save the fleet more, unless
   the office says that its search was cut short.
5. An edition that has been sealed never changes, and is never lost.
6. If the link or the power fails, my ship still holds one whole edition, and carries on from where
   it stopped.
7. However slow my download or a `send` is, the office can go on working.
8. Damage that's in the office's folder when my fetch starts never makes my ship download a bad byte,
   or lose a good one.
9. An interrupted download carries on, and repeats at most 64 KiB.
10. However my parcels are lost, repeated, reordered or damaged, my ship keeps every good byte and no
    bad one.
11. Answering my request sends no byte that I had, and once those parcels arrive I lack nothing.
12. If the power fails during `receive`, I keep what I had, and can run it again.
13. A late plan never takes my ship back to an older edition, or makes it download a step that it skipped.
14. If the plan that I'm following comes again, accepting it loses nothing that has arrived.
15. No restore makes my office publish rows that were never sealed.
16. No plan gives my ship steps unless it holds that office's own edition, except a late one that was
    written before plans had fingerprints.
17. Neither a plan that ends before mine nor a power cut takes away bytes that I was told had arrived.

## Other rules
- A key can't be empty or repeated, and is compared byte for byte. Every row has the header's number
  of cells, and blank lines are skipped. Two columns can't have the same name, unless it's empty. The
  columns may change from one edition to the next.
- The order of the rows, their quoting and their line endings aren't part of an edition. An export is
  sorted by key, and its lines end in LF.
- Sealing the latest edition's rows again makes no new edition, and succeeds.
- Only `report` tells the office what a ship holds, and not `plan`, a request or a ship's commands. The
  latest report counts even if it names an older edition.
- Ships' names are compared byte for byte, so `Kwai` and `kwai` are two ships.
- The best shortcuts are those that leave the fewest bytes for the whole fleet to reach the latest
  edition, with each ship counted once, at the edition that it last reported.
- The allowance covers only shortcuts. Every sealed patch and a full copy of the latest edition are
  always kept, even with an allowance of 0. Older full copies aren't.
- A plan's bytes are those of its parts, and leave out the plan's own file.
- Offices are told apart only by the rows of the ship's edition. If those differ, `accept` says so, even if
  the plan also has a shortcut that passes over that edition.
- A refused plan changes nothing aboard, though it may leave a new ship an empty folder.
- A plan or a request never expires. If the office has dropped one of its parts, it makes that again.
- Nothing is compressed or signed: the checksums catch damage and mix-ups, but not a forger.
- A new plan keeps whatever has arrived of its own parts, even beyond a gap, and the rest is removed.
- `apply` stops without an error at the first step that hasn't all arrived.
- If a shortcut's or a full copy's file is damaged, missing or unreadable, `fetch` and `send` make the
  part again from the sealed patches, with the same output. They change nothing in the office's folder.
- Making a part again needs every sealed patch from edition 1 to the part's end.
- A damaged catalog, or a restored one that lacks later editions, stops `fetch` and `send`, even if the
  part's own file is sound. It stops a `send` that has nothing to pack, too.
- If a sealed patch that `fetch` or `send` needs is damaged or missing, it fails and names that file.
  Edition 1's full copy is a sealed patch. The ship keeps what it has, and carries on once the file is
  restored. Damage to a file that the command doesn't need doesn't stop it.
- `send` makes its folder only once it has every part that it needs, and does so even for 0 parcels. If
  it's cut off while it writes, it leaves some parcels there, so the next `send` needs another folder.
- A download that was damaged aboard is thrown away, and the command fails. `receive` checks every step
  that has all arrived, after it has taken its parcels. `request` and `status` check none.
- When `receive` throws a step away, it names the step and still prints its output. Its count includes the
  new bytes that went with the step, and the status line doesn't. The same parcels can be received again.
- A skipped parcel isn't kept, so it has to be received again once a plan has its part.
- The office's next change mends a damaged or unreadable shortcut or full copy. If its permissions forbade
  reading, it gets those of a new file. A damaged sealed patch or catalog stops every change until it's
  restored from a backup. A ship whose table is damaged starts again in an empty folder.
- If a restored catalog lacks later editions, the next change takes them back from their patches, and
  other commands refuse until then. The allowance and the ships' reports are the backup's. If a patch
  doesn't give the rows that were sealed, the change fails, names the earliest such patch, and writes nothing.
- A restored catalog that lists other rows than were sealed stops the office, until another is restored.
- A damaged or unreadable `latest-N` is written again by the next change or `plan`. If the catalog lacks
  edition N, it stops the office instead.
- During a change, or after one that was cut off, the old shortcuts are on the disk beside the new.
  They're removed when a change finishes.
- A power cut may bring back a temporary file or a piece of a download that had just been removed. It
  goes at the office's next change or the ship's next `accept` or `apply`, unless the plan has that
  piece's part. Then it counts as arrived, and if it's damaged, its step is thrown away once more.
  Accepting old mail removes nothing.
- Every command of a ship but `export` first syncs its folder, and fails if the disk can't do that.
- Commands on the same folder take turns, except that a ship's `export` never waits, and a `fetch` or
  a `send` gives up its turn at the office before it reads a part.
