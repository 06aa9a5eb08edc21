# Reviews

## 2027-01-08, a second review, of af149f4

Two bugs were found, and both need a fault of the machine. Neither gives a ship wrong rows. The code hasn't
changed since the review below, so its bug and its questions still stand.

### Bug 1: a power cut after a cut-off `accept` loses parcels that `receive` had confirmed

A ship has part of a download. `accept` of a newer plan is killed just as it finishes, so the ship shows that
plan. Its parcels are received, and then the power fails. This was seen on the simulated disk, with the real
`main`. Add this to src/main.tests, where it fails with `crash(Disk.sync_yielding, 3)`:

    test "parcels that were received outlast a cut-off accept and a power cut" with scenarios {
      with_ship(() => {
        _ = ok("ship kwai fetch shore --max-bytes 10")
        seal(long_table(6))
        _ = ok("office shore plan 3 --out newer")
        send("newer", "post", 999)
        _ = simulate(only: [:crash], () => run_command("ship kwai accept newer"))
        before = receive_all("kwai", "post")
        scenarios.power_loss()
        _ = receive_all("kwai", "post")
        applied = ok("ship kwai apply")
        if before.contains("315 of 315") { expect applied.contains("applied patch 5 to 6") }
      })
    }

**The right answer** is that the ship reaches edition 6. `receive` had succeeded, with "3 steps left to edition
6 and 315 of 315 bytes fetched". Rules 6, 10 and 12 in NOTES.md say that a ship carries on after a power cut,
keeps every good byte, and can run `receive` again.

**What it did.** The ship was back on its old plan, and the second `receive` printed `skipped post/3.parcel`.
`apply` stopped at "holds edition 5, with no steps left", and removed the bytes of patch 5 to 6. Accepting the
newer plan again showed "0 of 105 bytes fetched". Every command after the kill exited with 0. The plan also
goes back if the `accept` wasn't killed, but its last sync failed.

### Bug 2: a shortcut or a full copy that can't be read stops the office's changes, and isn't mended

In bash, with strace standing in for a bad sector in the full copy:

    t() { echo port,note; seq -f 'p%g,open' 200; echo "Suva,$1"; }
    t open > one.csv; t closed > two.csv
    catchup office shore init --allowance 0
    catchup office shore seal one.csv; catchup office shore seal two.csv
    bad() { strace -o /dev/null -P "$PWD/shore/parts/0-2.patch" -e inject=read,pread64:error=EIO catchup "$@"; }
    bad office shore report Kwai 1

**The right answer** is `Kwai holds edition 1`, with the full copy written again. NOTES.md says that the
office's next change mends a damaged shortcut or full copy, and that it's a damaged sealed patch or catalog
that stops changes. The same file is mended if its bytes are wrong, and `fetch` gets past the same read error.

**What it did.** It exited with 1, with `"shore/parts/0-2.patch": the system reported an error`, and didn't
record the report. So did a second try, `allow`, `retire`, and sealing the same rows again. An unreadable
shortcut does the same for as long as it's chosen. Sealing new rows got past it, and nothing was lost.

### For the owner to decide

Each of these was tried.

1. **One damaged old patch, with no backup, ends the office.** As NOTES.md says, it stops every change. It also
   stops `export` of the latest edition, though the full copy is sound. `status` and `plan` give no warning,
   and `plan` keeps sending ships through that patch, which they can't fetch. `plan 0` does get them there.
2. **On a full disk, the office can't give a plan,** even without `--out`, since `plan` writes to its folder.
   `allow 0` fails too, so it can't make room. Neither NOTES.md nor README.md says so.
3. **`apply` takes time by the table's size for every step.** With a million rows, 60 patches of 52 KB in all
   took 30 s. At that rate, a year of them would take three minutes.
4. **Exports that keep overlapping hold up the office.** With four running in loops on a million rows, `plan`
   waited 40 s, until they stopped. Twelve ships fetching in loops didn't delay it.
5. **A user's file named `latest-N` in the office's folder is taken for its mark.** An export that was saved as
   `shore/latest-1` was emptied by the next `plan`. One named `latest-20270108` stopped `status` and `seal`,
   with errors that didn't name it.
6. **`parts` can't be a link to another disk.** `seal` and `export` are then denied, but
   `plan 1 --out shore/parts/1-2.patch` succeeds, and writes over that sealed patch.

### What else was tried, and was right

- An I/O error at each file call of ten commands of the built program, 1,397 in all, and then a retry.
- Simulated faults in `seal` or `apply`, followed by another command and then a power cut.
- Folders that three earlier versions left midway through a download, finished by parcels and a fetch.
- A lone ship's download against the exact least, for 1,500 allowances on 150 histories of 21 to 90 editions.
  "The best choice" always was. Of the 82 "best choice found", one was 29% over, and the rest within 7%.
  A larger allowance never gave a larger download.
- 200 ships over 1,067 editions, and 50 ships over a year in which 5,000 rows change daily, each at several
  allowances: no `allow` took over 5 s.
- Each kind of file given to `accept`, `receive` and `send`, and 30,000 damaged parcels, each of which was named.
- Odd names for ships and folders, odd and largest numbers, and a full or closed output.

## 2027-01-08, of d669ce5

One bug was found. It needs a failed seal and then a restore, and it changes a sealed edition silently.

### Bug: after a restore, the rows of a failed seal take the place of a sealed edition

A seal fails for lack of room, the office is backed up, and other rows are then sealed under that number.
Later the backup is copied over the folder. In bash, with a limit on file size for the full disk:

    t() { echo port,note; seq -f 'p%g,open' 2000; echo "Suva,$1"; }
    t open > one.csv; t DRAFT > draft.csv; t closed > two.csv
    catchup office shore init --allowance 0
    catchup office shore seal one.csv
    (trap '' XFSZ; ulimit -f 8; catchup office shore seal draft.csv)   # fails, and the latest is still 1
    cp -r shore backup
    catchup office shore seal two.csv            # sealed edition 2
    catchup office shore plan 0 --out p
    catchup ship kwai accept p; catchup ship kwai fetch shore; catchup ship kwai apply
    catchup office shore export 2 | grep Suva    # Suva,closed
    cp -r backup/. shore
    catchup office shore report Kwai 2           # succeeds
    catchup office shore export 2 | grep Suva    # Suva,DRAFT

**The right answer** is `Suva,closed`, or else a refusal that names the patch which the restore replaced.
Rule 5 in NOTES.md says that a sealed edition never changes and is never lost, and NOTES.md provides for
restoring a backup. The draft was never sealed. After the restore, the folder still had the real edition 2,
in `parts/0-2.patch`.

**What it did.** `report` exited with 0 and gave no warning. It published the draft as edition 2, and wrote
over the office's last copy of the real one. Kwai still holds `Suva,closed`, while `status` says that it has
0 bytes to download, and it refuses `plan 2` as "another office's edition 2".

If an edition 3 was sealed before the restore, `report` does refuse, but says that the sound
`parts/2-3.patch` is damaged, and doesn't name `parts/1-2.patch`. Restoring the catalog alone gives the right rows.

### For the owner to decide

Each of these was tried. The first four are as NOTES.md or README.md describes them, and could hurt a user.

1. **Another office's late plan can replace a ship's table, with no warning.** A ship that held office A's
   edition 2 accepted B's `plan 0`, lost its own download, received B's parcel, and then held B's rows as
   "edition 3". The same check misses an office that was rebuilt from a backup and has sealed edition 6 again
   with other rows: its `plan 0` prints `skipped full copy of 6` and succeeds, and the ship keeps the wrong rows.
2. **A late plan whose shortcut passes over the ship's edition is refused,** though the ticket names only
   damaged plans and later ones as refused. Nothing is lost, but the crew waits for another round of mail.
3. **An older plan throws away a newer one's downloads.** A ship at 2 had all 288 bytes of the way to 5. A
   late plan for edition 0 left it with none of them, and 23,002 bytes to fetch to reach only 3. The ticket
   asks for this.
4. **So does a delayed plan with no steps.** A ship at 4 had all of patch 4 to 5, and lost it by accepting a
   `plan 4` that was made while 4 was the latest. It prints "no steps left", as if it were up to date.
5. **`--out` guards only the command's own folder.** `ship … request --out shore/parts/1-2.patch` and
   `office … plan 1 --out kwai/ship` both succeed, and destroy the file that they name.

### What else was tried, and was right

- 150 random voyages of 220 events each, against a byte-by-byte model, with late, repeated and early
  plans, limited fetches, requests, and old or repeated parcels.
- The choice of shortcuts against a full search, for 900 allowances on 150 histories of seven editions.
- 38 odd CSV files, and over a thousand random ones against Python's reader, each sealed again from its export.
- 76 real kills, and eight commands at once on one ship and office. Power cuts weren't tried.
- Each file of an office, a ship and their mail removed, cut short, lengthened, altered and zeroed.
- Saving into the office's folder through links and `..`, piping `export` into `seal`, and swapping the folders.
- Six million rows, a table of 1.2 GB, 1,461 editions, and 300 ships: no command took over 14 s. Receiving
  96,000 parcels took 36 s.
