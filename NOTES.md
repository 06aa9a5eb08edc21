# Notes

## Open questions
None.

## Rules that must always hold
1. A shortcut gives me exactly the rows that its patches would have given me in order, and has no
   change that was later undone.
2. My ship never applies a patch to the wrong edition.
3. No other way through the kept patches and full copies takes fewer bytes than my plan.
4. The kept shortcuts never take more than the allowance. No others would save the fleet more, unless
   the office says that its search was cut short.
5. An edition that has been sealed never changes and is never lost, and no restore makes my office
   publish rows that were never sealed.
6. If the link or the power fails, my ship still holds one whole edition and keeps what it had. I can
   run the command again, and it carries on from where it stopped. A download repeats at most 64 KiB.
7. However slow my download or a `send` is, the office can go on working.
8. Damage that's in the office's folder when my fetch starts never makes my ship download a bad byte,
   or lose a good one.
9. However my parcels are lost, repeated, reordered or damaged, my ship keeps every good byte and no
   bad one.
10. Answering my request sends no byte that I had, and once those parcels arrive I lack nothing.
11. A late plan never takes my ship back to an older edition, or makes it download a step that it skipped.
12. Bytes that I was told had arrived are never taken away by a power cut, by accepting my own plan
    again, or by a plan that ends before mine.
13. No plan gives my ship steps unless it holds that office's own edition, except a late one that was
    written before plans had fingerprints.

## Other rules

### Tables
- A key can't be empty or repeated, and is compared byte for byte. Every row has the header's number
  of cells, and blank lines are skipped. Two columns can't have the same name, unless it's empty. The
  columns may change from one edition to the next.
- The order of the rows, their quoting and their line endings aren't part of an edition. An export is
  sorted by key, and its lines end in LF.
- Sealing the latest edition's rows again makes no new edition, and succeeds.

### The office
- Only `report` tells the office what a ship holds. The latest report counts even if it names an older
  edition.
- Ships' names are compared byte for byte, so `Kwai` and `kwai` are two ships.
- The best shortcuts are those that leave the fewest bytes for the whole fleet to reach the latest
  edition, with each ship counted once, at the edition that it last reported.
- The allowance covers only shortcuts. Every sealed patch and a full copy of the latest edition are
  always kept, even with an allowance of 0. Older full copies aren't.
- During a change, or after one that was cut off, the old shortcuts are on the disk beside the new.
  They're removed when a change finishes.
- A plan's bytes are those of its parts, and leave out the plan's own file.
- A plan or a request never expires.
- Parcels are named `1.parcel`, `2.parcel` and so on, and each carries bytes of one step.
- `send` makes its folder only once it has every part that it needs, and does so even for 0 parcels. If
  it's cut off while it writes, it leaves some parcels there, so the next `send` needs another folder.

### A ship
- If a plan is another office's, `accept` says so, even if it also has a shortcut that passes over the
  ship's edition.
- A refused plan may leave a new ship an empty folder.
- `apply` stops without an error at the first step that hasn't all arrived.
- A skipped parcel isn't kept, so it has to be received again once a plan has its part.

### Damage
- A damaged catalog stops the office until it's restored from a backup. Both that and a restored one that
  lacks later editions stop `fetch` and `send`, even if the part's own file is sound, or `send` has
  nothing to pack.
- If a sealed patch that `fetch` or `send` needs is damaged or missing, it fails and names that file. The
  ship carries on once the file is restored. Damage to a file that the command doesn't need doesn't stop it.
- A damaged or unreadable `latest-N` is written again by the next change or `plan`, if the catalog has
  edition N.
- A part that's mended because its permissions forbade reading it gets those of a new file.
- A download that was damaged aboard is thrown away, and the command fails. `receive` checks only after
  it has taken its parcels, and `request` and `status` don't check.
- When `receive` throws a step away, it names the step and still prints its output. Its count includes the
  new bytes that went with the step, and the status line doesn't. The same parcels can be received again.
- A ship whose table is damaged starts again in an empty folder.
- Nothing is compressed or signed: the checksums catch damage and mix-ups, but not a forger.

### Folders
- A power cut may bring back a temporary file or a piece of a download that had just been removed. It
  goes at the office's next change, or when the ship next takes up a plan or runs `apply`, unless the plan
  has that piece's part. Then it counts as arrived, and if it's damaged, its step is thrown away once more.
- Every command of a ship but `export` fails if the disk can't sync its folder.
- Commands on the same folder take turns, except that a ship's `export` never waits, and a `fetch` or
  a `send` gives up its turn at the office before it reads a part.
