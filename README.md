# Catching Up at Sea

Cargo ships carry a table of ports, agents and handling notes, and may miss weeks of its updates.
`catchup` lets a shore office publish that table so that each ship can catch up with few bytes. The
office and each ship keep their data in a folder of their own.

- An **edition** is a numbered version of the table. The office **seals** it as a **patch**, which has
  the rows that differ from the edition before. A sealed edition never changes.
- A **shortcut** does the work of several patches, and leaves out whatever was undone. The office keeps
  those that save its fleet most, within an **allowance** of bytes.
- A **part** is a file that a ship can download: a patch, a shortcut or a **full copy** of an edition.
- A **plan** lists the parts that take a ship to the latest edition in the fewest bytes. Each is one
  **step**, which the ship downloads and then applies. It can stop and resume.
- A **change** is one of the office's commands `seal`, `report`, `retire` and `allow`. Each of them
  chooses the shortcuts again.

## Running it

Build the program from the top of the project:

    stet build -o tmp/catchup && PATH="$PWD/tmp:$PATH"

A table is a CSV file. Its first line names the columns, and its first column is the key. In an empty
folder, start an office, and give a new ship the first edition:

    printf 'port,agent,note\nApia,Tui,berth 2\nNiue,Sione,lighters only\nSuva,Ana,call ahead\n' > ports.csv
    catchup office shore init --allowance 100000
    catchup office shore seal ports.csv
    catchup office shore plan 0 --out plan      # a new ship holds edition 0
    catchup ship kwai accept plan
    catchup ship kwai fetch shore
    catchup ship kwai apply
    catchup office shore report Kwai 1

While it's away, a storm closes every port, and then they reopen with one change:

    printf 'port,agent,note\nApia,Tui,closed\nNiue,Sione,closed\nSuva,Ana,closed\n' > storm.csv
    sed 's/berth 2/berth 3/' ports.csv > reopened.csv
    catchup office shore seal storm.csv
    catchup office shore seal reopened.csv
    catchup office shore plan 1 --out plan

The plan has only that change:

    edition 1 to 3: 106 bytes in 1 step
      shortcut 1 to 3: 106 bytes

The ship can fetch it a little at a time:

    catchup ship kwai accept plan
    catchup ship kwai fetch shore --max-bytes 50
    catchup ship kwai fetch shore
    catchup ship kwai apply
    catchup ship kwai export
    catchup office shore report Kwai 3

A ship that can't read the office's folder gets its parts by mail, in small files called parcels, and
asks again for any that don't come. Here the second of three is lost:

    catchup office shore plan 0 --out plan
    catchup office shore send plan --out post --max-size 200
    catchup ship aranui accept plan
    catchup ship aranui receive post/3.parcel post/1.parcel
    catchup ship aranui request --out ask
    catchup office shore send ask --out again --max-size 200
    catchup ship aranui receive again/*
    catchup ship aranui apply

| `catchup office FOLDER …` | |
|-|-|
| `init --allowance BYTES` | Starts an office in an empty folder |
| `seal CSV` | Publishes the next edition |
| `report SHIP EDITION`, `retire SHIP` | Records which edition a ship holds, or forgets the ship |
| `allow BYTES` | Changes the allowance |
| `plan EDITION [--out FILE]` | Finds the smallest download from that edition to the latest |
| `send FILE --out DIR --max-size N` | Packs what a plan or a request asks for into parcels of at most N bytes |
| `export [EDITION]`, `status` | Prints an edition, or what's kept and what each ship needs |

| `catchup ship FOLDER …` | |
|-|-|
| `accept PLAN` | Takes up a plan, in place of any earlier one |
| `fetch OFFICE [--max-bytes N]` | Downloads what the plan still lacks |
| `receive PARCEL…` | Keeps the bytes that it lacks, from parcels in any order |
| `request --out FILE` | Writes down which bytes it lacks, for the office to `send` |
| `apply [--max-steps N]` | Applies the steps that have arrived |
| `export`, `status` | Prints the ship's table, or how far it has come |

A command exits with 1 if it refuses or fails, and with 2 for a wrong command line.

## What's proved

The proofs are about one run of a command, so they don't cover a crash, or another program that alters
the folder.

- **Patches.** A sealed patch turns the latest edition into the rows that were given. A seal never says
  that nothing has changed when a row has. Patches, parcels and requests read back as they were written.
- **Shortcuts.** Every shortcut and full copy that the office writes gives exactly the rows that its sealed
  patches give in order, and names no row that ends as it began.
- **The right edition.** A ship's table changes only by a part. A patch or a shortcut is refused unless the
  table is the edition that it was made from, by both its number and its **digest**, the SHA-256 hash of
  its rows. A full copy replaces any table, even another office's. That a sound patch is never refused is
  only tested.
- **Plans.** There's a plan from every edition to the latest, unless a route would pass 2^56 bytes, and no
  other way through the kept parts has fewer bytes. A part's recorded size and checksum are those of the
  bytes that were written to its file, or found there, even if an unreadable file had to be replaced. A plan
  tells each edition that it spans from any whose digest differs in its first 15 bytes.
- **The allowance.** The listed shortcuts never take more than the allowance. They're chosen by predicted
  sizes, and all are kept if those are right. The search is given the true allowance, full copy's size and
  fleet. Its choice is called the best only if it said that it finished, or no ship could use a shortcut.
- **Sealed editions.** No command alters or drops an edition in the **catalog**, the office's list of what
  it has published, or writes another part over its patch. A part's file is removed only after a catalog
  without it has been saved. No catalog is saved that lacks or contradicts an edition in the **mark**, a
  second record of what was sealed, in the file `latest-N`. Keeping the mark is only tested.
- **Accepting.** A ship takes a plan that fits its edition, unless it's old mail (see "Late plans"), and keeps
  what has arrived of the steps left. Any other plan alters no file, and is refused if it doesn't fit. That a
  step gives the edition that the plan says is only tested.
- **Downloads.** A ship saves bytes only in their place, from a whole part or a parcel whose checksum is
  checked on every call. A fetch saves at most 64 KiB at a time, stops once a save has failed, and alters only
  the ship's downloads.
- **Sending.** A `send` that succeeds packs every byte that was asked for and no other, each in its place from
  a checked part, and at most N − 128 to a parcel. It reads every part before it writes any. The parcels'
  order, names and file sizes, and that none repeats another, are only tested.
- **Receiving.** A parcel is skipped just if its part isn't among the steps left. From any other, the ship
  saves exactly the bytes that it lacked, unless a save fails. That every file is tried is only tested.
- **Requests.** A request has every byte that the steps left lack and no other, with neighbors as one gap.

## What's only tested

The proofs rest on these jobs, which are only tested:

- The program reads CSV, works out digests, and compares parts with their checksums.
- It saves catalogs, marks, plans, requests, parcels and ships' tables in files, and loads them again.
- A ship's files match its list of the bytes that have arrived, and only damaged steps are thrown away.

These rules are only tested too:

- **The best shortcuts are chosen.** The choice is compared with every set that fits, for up to six
  editions, and the predicted sizes with real patches. A search that's cut short has no guarantee. Its
  estimate saved at least 99% as much as the best choice on 40 generated fortnights. For a lone ship that's
  months behind, with a tight allowance, it was within 10% of the least download in 476 of 480 cases, and
  44% over at worst. That choosing never panics isn't proved.
- **Commands survive crashes.** Both sides are tried with kills, power cuts and a failing disk at each file
  operation, and with two commands at once. A ship's status line is still true after a power cut.
- **A fetch from a damaged office** does what it does at a healthy one, or names the sealed patch in its way.
- **Changes mend parts and finish restores,** as described below.
- **The office goes on working** while a fetch or a `send` is stuck.
- **Mail can be lost, repeated, late or damaged,** and a ship still does what a plain model does.
- **Commands print the right lines and counts,** tidy up, and keep `--out` out of their own folders.

## What's checked at run time

Every file that the program wrote is compared with its checksum before it's used, except that a patch which
a restored catalog lacks is checked by its editions' digests. After each step, the ship's rows have to
match the new edition's digest. A shortcut whose real size doesn't fit the allowance is left out, and the
change goes ahead with "the best choice found".

## Late plans

A plan is late if it was made for an earlier edition than the ship holds. `accept` skips and names each step
that ends at or before the ship's edition. The other steps become the ship's plan. A new plan keeps whatever
has arrived of its steps, even beyond a gap, and other downloads are removed.

A plan is old mail if it's late and has no steps left, or if it ends before the ship's own plan. One with no
steps ends where it starts. `accept` then succeeds, and the ship keeps its plan and all of its downloads.

These plans are refused and alter nothing, even if they'd be old mail:

- one that reaches the ship's edition, from an office that has other rows under that number
- a late one whose shortcut passes over the ship's edition, as 1 to 3 does for a ship that holds 2
- a damaged one, or one for a later edition

For the first, a plan carries a fingerprint of each edition that it spans, which takes 16 bytes. Only the
ship's edition is compared, so a new ship takes any office's plan. A late plan isn't checked if it ends before
that edition, or if a release before fingerprints wrote it. Such a release takes a new plan for a damaged
one, so **upgrade the ships before the office.**

## Restoring a backup

Copy the backup over the office's folder, and remove nothing. The highest `latest-N` says which editions were
sealed. The next change takes back those that the backup lacks, and other commands refuse until then. The
allowance and the ships' reports are the backup's.

- **A backup can put a failed seal's draft in the real patch's place.** The change then fails, names the
  earliest such patch, and writes nothing. Put the real one back from a later backup, or seal the real table
  in a separate copy of the backup and copy that patch over. If the backup's catalog lists the draft too, the
  office stops until it gets another backup's catalog.
- **An earlier release left the mark empty,** and the next change or `plan` fills it. Until then, a restored
  patch is only compared with the next one, or the last with the full copy. That misses a draft if the full
  copy is the draft's too, or is damaged or gone, and it can blame a sound patch for the other part's fault.
- **A damaged mark stops a restore that needs it.** The office names the file, and emptying it gives that
  weaker check. A catalog's own editions aren't checked while the mark is empty or damaged.
- **An office that's rebuilt from a backup alone loses later editions,** and gives their numbers to other
  rows. A ship that holds a lost edition takes plans for old mail until they reach that number, and then
  refuses them. One that's on its way to a lost edition can't get its parts, and takes every plan that ends
  sooner for old mail. Either has to start again from `plan 0` in an empty folder, and can `export` from the
  old one meanwhile. Afterward, `report` its new edition.

## Limits of files and disks

- **`--out` of `plan` and `request` replaces any file outside the command's own folder,** even another
  office's patch or another ship's table.
- `send` needs a missing or empty folder outside the office's, and a `--max-size` of at least 129. A request
  takes at most 128 bytes, plus 64 for each step left and 20 for each gap.
- In the office's folder, `parts` can't be a link to another disk, and any file named `latest-N` is taken
  for the mark.
- Every change needs room on the disk, even `allow 0`. So does `plan`, even without `--out`.
- A change writes a damaged or unreadable shortcut or full copy again, if the disk lets it.
- **A damaged sealed patch can't be mended,** and edition 1's full copy is one. Until it's restored from a
  backup, it stops every change, and the office's `export` of that edition or a later one. `status` and
  `plan` give no warning. `plan 0` gets a ship past it while the full copy is sound.
- A ship syncs its plan and downloads before it reports or uses them, and trusts a folder's sync that succeeds
  after one that failed. A power cut can still undo a cut-off `accept`, until the ship's next command other
  than `export`.

## Limits of time and memory

- **The search for shortcuts is bounded.** It usually finishes if the fleet is within about three weeks of
  daily editions, or the allowance is ample, and `status` then says "the best choice". Otherwise it says "the
  best choice found", and a better one may exist.
- **A change holds the whole history in memory.** On our machine, a million rows took 3 s and 750 MB.
  Choosing takes time and memory by the square of the longest absence (26 s for ten years and 200 ships), so
  retire ships that are gone.
- **`apply` takes time by the table's size for each step.** With a million rows, 60 small patches took 30 s.
- **Overlapping exports hold up the office** for as long as they go on.
- **`send` holds all of its parts in memory,** and the time of `receive` grows faster than the number of
  parcels. Receiving 55 MB took under a second in parcels of 64 KiB, and 15 s in 55,000 parcels.

### What a fetch reads

`fetch` reports, and `--max-bytes` limits, only the bytes that it copies. It reads much more, so both folders
have to be cheap to read.

- **Aboard,** it reads the whole table, and reads back every step that has all arrived, to check it. So does
  `receive`.
- **At the office,** for each step that it copies even one byte of, it reads the catalog, the mark, the folder's
  names and the whole part. If a shortcut or a full copy is missing, damaged or unreadable, it makes the same
  bytes again from every sealed patch between edition 1 and the part's end. It alters nothing there, so each
  such fetch does that anew. `send` gets its parts in the same way.

Making a 55 MB full copy again took 1.2 s and 450 MB.

## Where things are

| In src/ | What it has |
|-|-|
| `main` | The command line, and the claims that cover every command |
| `office_commands`, `ship_commands` | Each command, and what it prints |
| `office` | The office's folder, and the order of a change |
| `office/` | Its work: `sealing`, `serving` parts to ships, `restores` and `part_files` |
| `ship`, `downloads`, `outbox` | A ship's folder, what has arrived there, and the folder that `send` fills |
| `folders`, `checked` | The checks on new folders and `--out`, and encoding under a checksum |
| `catalog`, `plans`, `requests`, `parcels` | What the office records, and what goes between it and a ship |
| `spreadsheet`, `rows`, `editions`, `history` | CSV, tables, patches and composing them |
| `planner`, `runs` | The smallest route, and ranges of bytes |
| `shortcuts/`, `sizes` | The choice of shortcuts, and their predicted sizes |
| `proofs/`, `shortcuts/proofs/` | Lemmas for the planner and the choice |
| `scenarios/` | Tests of whole commands on a simulated machine, by subject, with their helpers in `harness` |

A module's own tests are in it or in the .tests file beside it, and they share src/helpers.tests. The scripts
in test/ run the built program on a real disk, and .ci/run runs every proof and test.

At the top, SPEC.md is the brief and NOTES.md has the rules. TICKET.md is the latest ticket, and the .jsonl
files are the owner's cases. AGENTS.md and CLAUDE.md say how to work here, and package.stet limits what the
program may touch. Stet itself writes saved/, which records the layouts of the saved files, and proofs/,
which keeps proofs that took a long search.
