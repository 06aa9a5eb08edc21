#!/bin/sh
# Runs the built program, $PROGRAM, on a real disk, to mail a full copy of 50,000 rows in thousands
# of parcels. It starts in an empty folder.
set -eu
. "$(dirname "$0")/helpers.sh"

awk 'BEGIN {
  print "port,agent,note"
  for (port = 0; port < 50000; port++) {
    printf "port %05d,agent %d,anchor and wait for the launch\n", port, port % 97
  }
}' > ports.csv
office init --allowance 0
office seal ports.csv
office plan 0 --out plan
ship accept plan
size=$(($(wc -c < shore/parts/0-1.patch)))
count=$(((size + 999) / 1000))

office send plan --out mail/first --max-size 1128 > out
expect_text out "sent $size bytes in $count parcels"
[ -z "$(find mail/first -type f -size +1128c)" ]

# The ship has fetched a parcel and a half. Of the rest, every tenth is lost, and one is cut short.
ship fetch shore --max-bytes 1500
rm mail/first/*0.parcel
head -c 600 mail/first/7.parcel > short && mv short mail/first/7.parcel
lacking=$((count / 10 * 1000 + 1000))
expect_failure ship receive mail/first/* mail/lost/1.parcel
expect_text out "received $((size - 1500 - lacking)) bytes"
expect_text err mail/first/7.parcel
expect_text err mail/lost/1.parcel

ship request --out ask > out
expect_text out "requested $lacking bytes"
gaps=$((count / 10 + 1))
[ "$(wc -c < ask)" -le $((128 + 64 + 20 * gaps)) ]

# A link gets nothing into either folder, even if what it leads to isn't there yet.
ln -s shore/outbox to-shore
expect_failure office send ask --out to-shore --max-size 828
expect_text err "parcels can't be saved in the office's folder"
ln -s kwai/ask to-kwai
expect_failure ship request --out to-kwai
expect_text err "a request can't be saved in the ship's folder"
[ ! -e shore/outbox ]
[ ! -e kwai/ask ]

office send ask --out mail/second --max-size 828 > out
expect_text out "sent $lacking bytes in $((2 * gaps)) parcels"
ship receive mail/second/* > out
expect_text out "received $lacking bytes"
ship apply
ship export | cmp - ports.csv
[ -z "$(ls -A kwai/downloads)" ]

# A skipped parcel is named as it was given, even if that isn't UTF-8.
name=$(printf 'caf\351')
cp mail/first/1.parcel "$name"
ship receive "$name" > out
printf 'received 0 bytes\nskipped %s\nholds edition 1, with no steps left\n' "$name" | cmp - out
