#!/bin/sh
# Runs the built program, $PROGRAM, on a real disk, with 50,000 rows and a month of editions. It
# starts in an empty folder.
set -eu

office() { "$PROGRAM" office shore "$@"; }
ship() { "$PROGRAM" ship kwai "$@"; }

expect_text() {
  grep -qF -- "$2" "$1" || { echo "expected '$2' in $1, but got: $(cat "$1")"; exit 1; }
}

# Each day changes 100 rows for good, and every fifth has a storm that closes 10,000 ports.
write_day() {
  awk -v day="$1" 'BEGIN {
    print "port,agent,note"
    for (port = 0; port < 50000; port++) {
      note = port < 100 * day ? "checked on day " int(port / 100) : "anchor and wait for the launch"
      if (day % 5 == 0 && port >= 40000) note = "closed"
      printf "port %05d,agent %d,%s\n", port, port % 97, note
    }
  }' > ports.csv
}

office init --allowance 200000
write_day 1
office seal ports.csv

# The full copy comes in several goes, none of which ends where a piece would.
office plan 0 --out plan
ship accept plan
for _ in 1 2 3; do ship fetch shore --max-bytes 1000003; done
ship apply
ship export | cmp - ports.csv
office report kwai 1

for day in $(seq 2 31); do
  write_day "$day"
  office seal ports.csv
done

# The shortcut has only the 3,000 rows that stayed changed, and none of the storms'.
office plan 1 --out plan > out
expect_text out 'shortcut 1 to 31'
[ "$(wc -c < shore/parts/1-31.patch)" -lt 130000 ]
ship accept plan
ship fetch shore
ship apply
ship export | cmp - ports.csv
[ -z "$(ls -A kwai/downloads)" ]

code=0
ship accept plan 2> err || code=$?
[ "$code" = 1 ]
expect_text err 'the plan is for edition 1, but this ship holds 31'

# A link doesn't get a plan into the office's folder, even if what it leads to isn't there yet.
ln -s shore/parts/31-32.patch outbox
code=0
office plan 1 --out outbox 2> err || code=$?
expect_text err "a plan can't be saved in the office's folder"
[ "$code" = 1 ]
[ ! -e shore/parts/31-32.patch ]
