# Catching Up at Sea

`catchup` publishes immutable editions of a table, so that a ship that has missed weeks of them can
catch up with few bytes. The shore office seals each edition as a patch of changed rows. It composes
consecutive patches into shortcuts that leave out whatever was undone, and keeps those that save its
fleet most within a storage allowance. A ship gets the smallest plan, and follows it in steps that it
can stop and resume. Each side keeps its data in a folder.

## Running it

    stet build -o tmp/catchup && PATH="$PWD/tmp:$PATH"

A table is a CSV file. Its first line names the columns, and its first column is the key. In an empty
folder, start an office, and give a new ship the first edition:

    printf 'port,agent,note\nApia,Tui,berth 2\nNiue,Sione,lighters only\nSuva,Ana,call ahead\n' > ports.csv
    catchup office shore init --allowance 100000
    catchup office shore seal ports.csv
    catchup office shore plan 0 --out plan      # a new ship holds edition 0
    catchup ship kwai accept plan
    catchup ship kwai fetch shore
    catchup ship kwai apply
    catchup office shore report Kwai 1

While it's away, a storm closes every port, and then they reopen with one change:

    printf 'port,agent,note\nApia,Tui,closed\nNiue,Sione,closed\nSuva,Ana,closed\n' > storm.csv
    sed 's/berth 2/berth 3/' ports.csv > reopened.csv
    catchup office shore seal storm.csv
    catchup office shore seal reopened.csv
    catchup office shore plan 1 --out plan

The plan has only that change:

    edition 1 to 3: 106 bytes in 1 step
      shortcut 1 to 3: 106 bytes

The ship can fetch it a little at a time:

    catchup ship kwai accept plan
    catchup ship kwai fetch shore --max-bytes 50
    catchup ship kwai fetch shore
    catchup ship kwai apply
    catchup ship kwai export
    catchup office shore report Kwai 3

A ship that can't read the office's folder gets its parts by mail, in parcels, and asks again for any
that don't come. Here the second of three is lost:

    catchup office shore plan 0 --out plan
    catchup office shore send plan --out post --max-size 200
    catchup ship aranui accept plan
    catchup ship aranui receive post/3.parcel post/1.parcel
    catchup ship aranui request --out ask
    catchup office shore send ask --out again --max-size 200
    catchup ship aranui receive again/*
    catchup ship aranui apply

| `catchup office FOLDER …` | |
|-|-|
| `init --allowance BYTES` | Starts an office in an empty folder |
| `seal CSV` | Publishes the next edition |
| `report SHIP EDITION`, `retire SHIP` | Records which edition a ship holds, or forgets the ship |
| `allow BYTES` | Changes the allowance |
| `plan EDITION [--out FILE]` | Finds the smallest download from that edition to the latest |
| `send FILE --out DIR --max-size N` | Packs a plan's parts, or a request's gaps, into parcels of at most N bytes |
| `export [EDITION]`, `status` | Prints an edition, or what's kept and what each ship needs |

| `catchup ship FOLDER …` | |
|-|-|
| `accept PLAN` | Takes up a plan, or what's left of a late one, in place of any earlier one |
| `fetch OFFICE [--max-bytes N]` | Downloads what the plan still lacks |
| `receive PARCEL…` | Keeps the bytes that it lacks, from parcels in any order |
| `request --out FILE` | Writes down the gaps, for the office to `send` |
| `apply [--max-steps N]` | Applies the steps that have arrived |
| `export`, `status` | Prints the ship's table, or how far it has come |

It exits with 1 if it refuses or fails, and with 2 for a wrong command line.

`seal`, `report`, `retire` and `allow` each choose the shortcuts again. That choice is as hard as the
knapsack problem, so the search for it is bounded. It usually finishes if the fleet is within about
three weeks of daily editions, or if the allowance is ample, and `status` then says "the best choice".
Otherwise it says "the best choice found", and a better one may exist.

Those commands hold the whole history in memory. On our machine they took 0.1 s for 20,000 rows, a
year of editions and 50 ships, and 3 s and 750 MB for a million rows. The choice takes time and memory
by the square of the longest absence (26 s for ten years and 200 ships), so retire ships that are gone.

## Late plans

A plan is late if it was made for an earlier edition than the ship holds. `accept` skips each step that
ends at or before the ship's edition, and names it:

    skipped patch 3 to 4
    holds edition 4, with 2 steps left to edition 6 and 45 of 210 bytes fetched

The other steps become the ship's plan, and keep whatever has arrived of them. If there are none, the plan is
old mail, and the ship keeps its plan and all of its downloads. So is any plan that ends before the one that
the ship is following, even if it isn't late. One with no steps ends where it starts. A plan that goes as far
or further does replace the ship's, and downloads that it has no use for are removed.

These are refused, and change nothing, even if they'd be old mail:

- a plan that reaches the ship's edition, from an office that has other rows under that number
- a late plan with a shortcut that passes over the ship's edition, as 1 to 3 does for a ship that holds 2,
  since the ship could never apply it
- a damaged plan, or one for a later edition

For the first, a plan carries a fingerprint of each edition that it spans, which takes 16 bytes of its file.
Only the rows of the ship's edition are compared, so a new ship takes any office's plan. A late plan isn't
checked if it ends before the ship's edition, or if a release before fingerprints wrote it. Such a release
takes a new plan for a damaged one, so **upgrade the ships before the office.**

## Restoring a backup

Copy the backup over the office's folder, and remove nothing. The folder's highest `latest-N` file says which
editions were sealed, and the next `seal`, `report`, `retire` or `allow` takes back those that the backup lacks.

A backup can hold the patch of a seal that failed, and put it in the real one's place. The change then exits
with 1, names that patch, and writes nothing. Put the real one back from a later backup. Or make it again: in
a separate copy of the backup, seal the real table, and copy that patch over. Rarely, the backup's catalog
lists such a draft too. The office then refuses that catalog, and needs one from another backup.

An earlier release left `latest-N` empty, and the next change or `plan` fills it. Until then, a restored patch
is only compared with the next one, or the last with the full copy. That misses a draft if the full copy is the
draft's too, or is damaged or gone, and it can blame a sound patch for a fault in the part that it's compared
with. If `latest-N` is damaged when a restore needs it, the office names it, and emptying it gives this weaker
check. A catalog's own editions aren't checked while that file is empty or damaged.

### If the office has lost editions

An office that's rebuilt from a backup alone can't know of later editions, and gives their numbers to other
rows. A ship that holds a lost edition takes the office's plans for old mail until they reach that number, and
then refuses them. One that's on its way to a lost edition can't get its parts, and takes every plan that
ends sooner for old mail. Either starts again in an empty folder, and can `export` from the old one meanwhile:

    catchup office shore plan 0 --out plan
    catchup ship kwai-again accept plan

Then fetch or receive it, apply it, and `report` the ship's new edition.

## Files and failing disks

- **`--out` of `plan` and `request` replaces any file outside the command's own folder,** even another
  office's patch or another ship's table.
- `plan` needs room on the disk, even without `--out`, since it saves the catalog again. So does every
  change, even `allow 0`.
- A change writes a damaged or unreadable shortcut or full copy again, if the disk lets it. It can't mend a
  sealed patch, and edition 1's full copy is one.
- A ship syncs its plan and its downloads before it reports or uses them, so what it says has arrived
  outlasts a power cut, even if an earlier command was killed or failed. That trusts a folder's sync that
  succeeds, even after one that failed. An `accept` that was cut off can still be undone by a power cut that
  comes before the ship's next command, other than `export`.

## What a fetch reads

`fetch` is a copy between two folders, and both have to be cheap to read. The bytes that it reports, and
that `--max-bytes` limits, are only those of the parts that it copies. It reads much more than that:

- **In the ship's folder,** it reads the ship's whole table, so a 105-byte step can mean reading
  3.5 MB. It lists the pieces that have been downloaded, and reads back every step that has all
  arrived, in this fetch or an earlier one, to check it.
- **In the office's folder,** for each step that it copies any of, it reads the catalog, the names in
  the folder, and that part's whole file. It does so even to resume, or to copy one byte. If the part is
  a shortcut or a full copy that has been dropped or damaged, it reads every sealed patch from edition 1
  to the part's end, and makes the part again in memory. It changes nothing there, so each such fetch
  does that anew.

For a million rows, a fetch of the 55 MB full copy took under a second and 55 MB of memory, or 1.2 s and
450 MB when it had to be made again.

## Parcels

`send` writes `1.parcel`, `2.parcel` and so on, in a folder that's missing or empty, and outside the
office's. Each carries up to N − 128 bytes of one step, so N is at least 129. It gets each part as `fetch`
does, and holds them all in memory before it writes a parcel.

`receive` takes parcels under any names. They may overlap each other or what was fetched, and serve any
plan that has their part. It prints `skipped NAME` for one whose part isn't among the steps left. It names
a damaged or unreadable file on standard error, takes the others, and exits with 1. Like `fetch`, it reads
the ship's whole table, and reads back every step that has all arrived.

A request is saved outside the ship's folder. It takes at most 128 bytes, plus 64 for each step left and 20
for each gap.

For the 55 MB full copy in parcels of 64 KiB, `send` and `receive` each took under a second and 60 MB. In
55,000 parcels, `send` took 2 s and `receive` 15 s. It waits for the disk after each parcel, and looks
through all of the part's pieces for each, so its time grows faster than their number.

## What's proved

The proofs are about one run of a command, so they don't cover a crash, or another program that changes
the folder. Several rules rest on these jobs, which are only tested:

- writing a catalog, `latest-N`, a ship's table or a parcel to its file, and reading the first three back
- replacing a part's file whose permissions forbid reading it
- working out an edition's digest, and comparing a part with its checksum
- keeping a ship's downloads on its disk. The proofs go by the ship's list of the bytes that have arrived.
  They don't show that its files match that list, or that `fetch` and `receive` throw away only damaged steps.

The rules:

- **Shortcuts.** Every shortcut and full copy that the office writes is composed from the sealed patches
  that its catalog lists. It gives exactly the rows that they give in order, and names no row that ends
  as it began. A sealed patch turns the latest edition into the rows that were given, and a patch's
  bytes read back as that patch. A seal never says that nothing has changed when a row has. Getting the
  rows from the CSV file is only tested.
- **The right edition.** A patch is refused unless the table is the edition that it was made from, by
  both number and SHA-256 digest. A full copy has no such check: it replaces any table, even one from
  another office. A ship's table changes only by a patch or a full copy. That a sound patch for
  the right edition is always applied is only tested.
- **Accepting.** A plan fits a ship if it's for the very edition that the ship holds. A late one fits unless
  its fingerprint of that edition differs from the ship's, or its next step passes over that edition. Any
  other is refused, with no file changed. The ship skips the steps that end at or before its edition, and
  takes the rest, with whatever has arrived of them. But if the plan ends before the ship's own, or is late
  and has no steps left, `accept` succeeds and changes no file. That a step gives the edition that the plan
  says, and the printed lines, are only tested.
- **Plans.** The catalog has a plan from every edition, unless a route would pass 2^56 bytes. The plan
  leads to the latest edition by parts in the catalog, and no other way through its patches, shortcuts
  and full copies has fewer bytes. Each part enters the catalog with the size and checksum of the bytes
  that were written to its file, or found there already. A plan tells each edition that it spans from any
  whose digest differs in its first 15 bytes. Printing, saving and reading the plan are only tested.
- **The allowance.** The shortcuts that the catalog lists never take more than the allowance. They're
  chosen by predicted sizes, and all of them are kept if those are right. The predictions, and removing
  the old shortcuts' files, are only tested.
- **What the choice is based on.** The search is given the allowance, the full copy's size, and the
  number of ships at each edition that a shortcut could help. The catalog calls a choice the best only
  if the search said that it finished, or there was no such ship. That it then is the best is only
  tested.
- **Sealed editions.** No command alters or drops an edition that the catalog lists, or writes a later
  seal or a shortcut over its patch. A part's file is removed only after a catalog that doesn't list it
  has been saved. No catalog is saved that ends before the edition which the folder marks as its latest,
  or that gives an edition another digest than was read from that mark. Keeping the mark, naming the wrong
  patch, restoring under an empty mark, and keeping `plan --out` out of the office's folder are only tested.
- **Downloads.** A fetch saves no byte of a part unless the whole part has been checked against the
  plan's size and checksum, and the byte is in its place. That check is made on every fetch. A fetch
  saves at most 64 KiB at a time, and no more once a save has failed. It changes no files but the ship's
  downloads. That it counts its bytes rightly, and that the next fetch carries on from there, is only
  tested.
- **Sending.** A `send` that succeeds has put every byte that was asked for in a parcel, and a plan asks
  for all of each step. No parcel has any other byte, or more than N − 128. Each byte is in its place, from
  a part that was checked whole, and no parcel is written until every part has been read. A parcel or a
  request reads back as it was written. The parcels' order and names, that none repeats another, the sizes
  of the files, and keeping them out of the office's folder are only tested.
- **Receiving.** A ship saves no byte but a fetch's, or one in its place from a parcel whose checksum was
  right. A parcel is skipped just if its part isn't among the steps left. From any other, the ship saves
  the bytes that it lacked and no others, unless a save fails. That every file is tried, and the counts, are
  only tested.
- **Requests.** A request has every byte that the steps left lack and no other, with neighboring bytes as
  one gap. Saving it is only tested.

## What's checked at run time

- Every catalog, plan, request, parcel, part and ship's table matches its checksum before it's used. That
  includes a dropped or damaged part that's made again for a ship. A patch that a restored catalog lacks
  has no checksum left. It's checked to start from the edition before, and to give rows with the digest
  that `latest-N` has, unless that file is empty.
- After each step, the ship's rows have the digest of the edition that the patch names.
- Each chosen shortcut fits by its real size. If a prediction was ever too low, the office would leave
  that shortcut out and say "the best choice found", and the seal would go ahead.

## What's only tested

- **The choice of shortcuts.** On histories of up to six editions it's compared with every set that
  fits, on made-up sizes and on real patches and fleets. The predicted sizes are compared with real
  patches. The estimate that a long search falls back on saves at least 99% as much as the best choice
  on 40 generated fortnights. For a lone ship that's months behind, with a tight allowance, it's within
  10% of the least download in 476 of 480 cases, and 44% over at worst. It has no guarantee on others.
  That choosing never panics is only tested too.
- **Crashes and resuming.** Both sides are tested against kills, power cuts and a failing disk at each
  file operation, and with two commands at once. After a ship's command is cut off, the next one's status
  line is still true after a power cut.
- **Mending.** Each kind of change mends an unreadable shortcut or full copy.
- **Fetching from a damaged office.** With generated damage to any of the office's parts, a fresh,
  resumed or limited fetch does what it does at a healthy office, or else names the sealed patch in its
  way. The ship loses nothing, and the office's folder stays as it was.
- **A slow download.** `seal`, `report` and `plan` each finish while a fetch is stuck partway through
  a part, whether that part is kept or made again, and while a `send` is stuck at its parcels.
- **The mail as a whole.** With generated losses, repeats, orders and damage, between fetches and applied
  steps, every command does what a byte-by-byte model does, and one answered request finishes the plan.
- **Plans that come late or twice.** With generated orders of plans, between fetches and applied steps,
  a ship does what a plain model does, and can finish whichever plan it's left with.
- Reading and writing CSV, the commands, tidying up, and whole voyages, on generated events and on
  50,000 rows.

## Where things are

`rows`, `editions`, `history`, `planner`, `runs`, `parcels`, `requests` and `shortcuts/` in src/ are the
logic, and touch no files. `office`, `outbox`, `ship` and `downloads` keep the folders, and each begins
with its layout. main.stet has the claims that cover every command. NOTES.md has the rules and the open
questions, and REVIEWS.md has what reviews have found.
