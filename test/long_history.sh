#!/bin/sh
# Runs the built program, $PROGRAM, on a history that's too long to search in full, to see that the
# office says so. It starts in an empty folder.
set -eu
. "$(dirname "$0")/helpers.sh"

# Sets the allowance, and checks what the office says of its choice against the files.
expect_choice() {
  office allow "$1"
  on_disk=0
  for file in shore/parts/*.patch; do
    span=$(basename "$file" .patch)
    from=${span%-*} to=${span#*-}
    if [ "$from" -gt 0 ] && [ "$to" -gt $((from + 1)) ]; then
      on_disk=$((on_disk + $(wc -c < "$file")))
    fi
  done

  office status > out
  grep -qxF "shortcuts: $on_disk of $1 bytes, $2" out || { cat out; exit 1; }
  [ "$on_disk" -gt 0 ]
  [ "$on_disk" -le "$1" ]
}

# Some rows change daily and some seldom, and each comes back to what it was.
office init --allowance 0
for day in $(seq 1 60); do
  awk -v day="$day" 'BEGIN {
    print "port,note"
    for (port = 0; port < 400; port++) {
      printf "port %d,note %d\n", port, int((day + port) / (1 + port % 40)) % 3
    }
  }' > ports.csv
  office seal ports.csv
done

for edition in $(seq 1 3 58); do office report "ship $edition" "$edition"; done

expect_choice 20000 'the best choice found'
expect_choice 1000000 'the best choice'
