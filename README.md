# Catching Up at Sea

`catchup` publishes immutable editions of a table, so that a ship that has missed weeks of them can
catch up with few bytes. The shore office seals each edition as a patch of changed rows. It composes
consecutive patches into shortcuts that leave out whatever was undone, and keeps those that save its
fleet most within a storage allowance. A ship gets the smallest plan, and follows it in steps that it
can stop and resume. Each side keeps its data in a folder.

## Running it

    stet build -o tmp/catchup && PATH="$PWD/tmp:$PATH"

A table is a CSV file. Its first line names the columns, and its first column is the key. In an empty
folder, start an office, and give a new ship the first edition:

    printf 'port,agent,note\nApia,Tui,berth 2\nNiue,Sione,lighters only\nSuva,Ana,call ahead\n' > ports.csv
    catchup office shore init --allowance 100000
    catchup office shore seal ports.csv
    catchup office shore plan 0 --out plan      # a new ship holds edition 0
    catchup ship kwai accept plan
    catchup ship kwai fetch shore
    catchup ship kwai apply
    catchup office shore report Kwai 1

While it's away, a storm closes every port, and then they reopen with one change:

    printf 'port,agent,note\nApia,Tui,closed\nNiue,Sione,closed\nSuva,Ana,closed\n' > storm.csv
    sed 's/berth 2/berth 3/' ports.csv > reopened.csv
    catchup office shore seal storm.csv
    catchup office shore seal reopened.csv
    catchup office shore plan 1 --out plan

The plan has only that change:

    edition 1 to 3: 106 bytes in 1 step
      shortcut 1 to 3: 106 bytes

The ship can fetch it a little at a time:

    catchup ship kwai accept plan
    catchup ship kwai fetch shore --max-bytes 50
    catchup ship kwai fetch shore
    catchup ship kwai apply
    catchup ship kwai export
    catchup office shore report Kwai 3

| `catchup office FOLDER …` | |
|-|-|
| `init --allowance BYTES` | Starts an office in an empty folder |
| `seal CSV` | Publishes the next edition |
| `report SHIP EDITION`, `retire SHIP` | Records which edition a ship holds, or forgets the ship |
| `allow BYTES` | Changes the allowance |
| `plan EDITION [--out FILE]` | Finds the smallest download from that edition to the latest |
| `export [EDITION]`, `status` | Prints an edition, or what's kept and what each ship needs |

| `catchup ship FOLDER …` | |
|-|-|
| `accept PLAN` | Takes up a plan, in place of any earlier one |
| `fetch OFFICE [--max-bytes N]` | Downloads what the plan still lacks |
| `apply [--max-steps N]` | Applies the steps that have arrived |
| `export`, `status` | Prints the ship's table, or how far it has come |

It exits with 1 if it refuses or fails, and with 2 for a wrong command line.

`seal`, `report`, `retire` and `allow` each choose the shortcuts again. That choice is as hard as the
knapsack problem, so the search for it is bounded. It usually finishes if the fleet is within about
three weeks of daily editions, or if the allowance is ample, and `status` then says "the best choice".
Otherwise it says "the best choice found", and a better one may exist.

Those commands hold the whole history in memory. On our machine they took 0.1 s for 20,000 rows, a
year of editions and 50 ships, and 3 s and 750 MB for a million rows. The choice takes time and memory
by the square of the longest absence (16 s for ten years and 200 ships), so retire ships that are gone.

## What's proved

- Composing patches gives exactly the rows that they give in order, and the result names no row that
  ends as it began. Picking the right patches and starting rows for a shortcut is only tested.
- A patch is refused unless the table is the edition that it was made from, by both number and
  SHA-256 digest. A full copy replaces any edition. When a ship applies a step, it saves only the
  table that the patch gave.
- A plan leads from the ship's edition to the latest by parts in the catalog, and no other way through
  its patches, shortcuts and full copies has fewer bytes. That there always is a plan, and that the
  catalog's sizes are those of the files, is only tested.
- No change to the catalog alters or drops a sealed edition's entry. Keeping its file is only tested.

## What's checked at run time

- The shortcuts fit the allowance, at every change to the office.
- Every catalog, plan, part and ship's table matches its checksum before it's used.
- After each step, the ship's rows have the digest of the edition that the patch names.

## What's only tested

- **The choice of shortcuts.** On short histories it's compared with every set that fits. The estimate
  that a long search falls back on saves at least 99% as much as the best choice on 40 generated
  fortnights. It has no such guarantee on others.
- **Crashes and resuming.** Both sides are tested against kills, power cuts and a failing disk at each
  file operation, and with two commands at once.
- Reading and writing CSV, the commands, and whole voyages, on generated events and on 50,000 rows.

## Where things are

`rows`, `editions`, `history`, `planner` and `shortcuts/` in src/ are the logic, and touch no files.
`office`, `ship` and `downloads` keep the folders, and each begins with its layout. NOTES.md has the
rules, and the decisions that SPEC.md left open.
