# Reviews

## 2027-01-08, of d669ce5

One bug was found. It needs a failed seal and then a restore, and it changes a sealed edition silently.

### Bug: after a restore, the rows of a failed seal take the place of a sealed edition

A seal fails for lack of room, the office is backed up, and other rows are then sealed under that number.
Later the backup is copied over the folder. In bash, with a limit on file size for the full disk:

    t() { echo port,note; seq -f 'p%g,open' 2000; echo "Suva,$1"; }
    t open > one.csv; t DRAFT > draft.csv; t closed > two.csv
    catchup office shore init --allowance 0
    catchup office shore seal one.csv
    (trap '' XFSZ; ulimit -f 8; catchup office shore seal draft.csv)   # fails, and the latest is still 1
    cp -r shore backup
    catchup office shore seal two.csv            # sealed edition 2
    catchup office shore plan 0 --out p
    catchup ship kwai accept p; catchup ship kwai fetch shore; catchup ship kwai apply
    catchup office shore export 2 | grep Suva    # Suva,closed
    cp -r backup/. shore
    catchup office shore report Kwai 2           # succeeds
    catchup office shore export 2 | grep Suva    # Suva,DRAFT

**The right answer** is `Suva,closed`, or else a refusal that names the patch which the restore replaced.
Rule 5 in NOTES.md says that a sealed edition never changes and is never lost, and NOTES.md provides for
restoring a backup. The draft was never sealed. After the restore, the folder still had the real edition 2,
in `parts/0-2.patch`.

**What it did.** `report` exited with 0 and gave no warning. It published the draft as edition 2, and wrote
over the office's last copy of the real one. Kwai still holds `Suva,closed`, while `status` says that it has
0 bytes to download, and it refuses `plan 2` as "another office's edition 2".

If an edition 3 was sealed before the restore, `report` does refuse, but says that the sound
`parts/2-3.patch` is damaged, and doesn't name `parts/1-2.patch`. Restoring the catalog alone gives the right rows.

### For the owner to decide

Each of these was tried. The first four are as NOTES.md or README.md describes them, and could hurt a user.

1. **Another office's late plan can replace a ship's table, with no warning.** A ship that held office A's
   edition 2 accepted B's `plan 0`, lost its own download, received B's parcel, and then held B's rows as
   "edition 3". The same check misses an office that was rebuilt from a backup and has sealed edition 6 again
   with other rows: its `plan 0` prints `skipped full copy of 6` and succeeds, and the ship keeps the wrong rows.
2. **A late plan whose shortcut passes over the ship's edition is refused,** though the ticket names only
   damaged plans and later ones as refused. Nothing is lost, but the crew waits for another round of mail.
3. **An older plan throws away a newer one's downloads.** A ship at 2 had all 288 bytes of the way to 5. A
   late plan for edition 0 left it with none of them, and 23,002 bytes to fetch to reach only 3. The ticket
   asks for this.
4. **So does a delayed plan with no steps.** A ship at 4 had all of patch 4 to 5, and lost it by accepting a
   `plan 4` that was made while 4 was the latest. It prints "no steps left", as if it were up to date.
5. **`--out` guards only the command's own folder.** `ship … request --out shore/parts/1-2.patch` and
   `office … plan 1 --out kwai/ship` both succeed, and destroy the file that they name.

### What else was tried, and was right

- 150 random voyages of 220 events each, against a byte-by-byte model, with late, repeated and early
  plans, limited fetches, requests, and old or repeated parcels.
- The choice of shortcuts against a full search, for 900 allowances on 150 histories of seven editions.
- 38 odd CSV files, and over a thousand random ones against Python's reader, each sealed again from its export.
- 76 real kills, and eight commands at once on one ship and office. Power cuts weren't tried.
- Each file of an office, a ship and their mail removed, cut short, lengthened, altered and zeroed.
- Saving into the office's folder through links and `..`, piping `export` into `seal`, and swapping the folders.
- Six million rows, a table of 1.2 GB, 1,461 editions, and 300 ships: no command took over 14 s. Receiving
  96,000 parcels took 36 s.
