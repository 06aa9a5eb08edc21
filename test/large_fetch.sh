#!/bin/sh
# Runs the built program, $PROGRAM, on a real disk, to fetch 50,000 rows and a month of editions,
# from a sound office and then from a damaged one. It starts in an empty folder.
set -eu
. "$(dirname "$0")/helpers.sh"

# Each day changes 100 rows for good, and every fifth has a storm that closes 10,000 ports.
write_day() {
  awk -v day="$1" 'BEGIN {
    print "port,agent,note"
    for (port = 0; port < 50000; port++) {
      note = port < 100 * day ? "checked on day " int(port / 100) : "anchor and wait for the launch"
      if (day % 5 == 0 && port >= 40000) note = "closed"
      printf "port %05d,agent %d,%s\n", port, port % 97, note
    }
  }' > ports.csv
}

office init --allowance 200000
write_day 1
office seal ports.csv

# The full copy comes in several goes, none of which ends where a piece would.
office plan 0 --out plan
ship accept plan
for _ in 1 2 3; do ship fetch shore --max-bytes 1000003; done
ship apply
ship export | cmp - ports.csv
office report kwai 1

for day in $(seq 2 31); do
  write_day "$day"
  office seal ports.csv
done

# The shortcut has only the 3,000 rows that stayed changed, and none of the storms'.
office plan 1 --out plan > out
expect_text out 'shortcut 1 to 31'
[ "$(wc -c < shore/parts/1-31.patch)" -lt 130000 ]
ship accept plan
ship fetch shore
ship apply
ship export | cmp - ports.csv
[ -z "$(ls -A kwai/downloads)" ]

ship accept plan > out
printf 'skipped shortcut 1 to 31\nholds edition 31, with no steps left\n' | cmp - out

# A link doesn't get a plan into the office's folder, even if what it leads to isn't there yet.
ln -s shore/parts/31-32.patch outbox
expect_failure office plan 1 --out outbox
expect_text err "a plan can't be saved in the office's folder"
[ ! -e shore/parts/31-32.patch ]

# Flips a bit near the end of a file, far beyond the first piece.
damage() {
  at=$(($(wc -c < "$1") - 10))
  byte=$(od -An -tu1 -j "$at" -N 1 "$1")
  printf "\\$(printf %o $((byte ^ 1)))" | dd of="$1" bs=1 seek="$at" conv=notrunc 2> /dev/null
}

newcomer() { "$PROGRAM" ship aranui "$@"; }

# A damaged full copy costs a new ship nothing, as it's made again from the sealed patches.
office plan 0 --out plan
newcomer accept plan
size=$(($(wc -c < shore/parts/0-31.patch)))
damage shore/parts/0-31.patch
newcomer fetch shore --max-bytes 1000003 > out
expect_text out 'fetched 1000003 bytes'

# If one of those is damaged too, the ship has to wait for it, but keeps what it has.
cp shore/parts/14-15.patch backup
damage shore/parts/14-15.patch
expect_failure newcomer fetch shore
expect_text err '"shore/parts/14-15.patch" is damaged'

cp backup shore/parts/14-15.patch
newcomer fetch shore > out
expect_text out "fetched $((size - 1000003)) bytes"
newcomer apply
newcomer export | cmp - ports.csv
