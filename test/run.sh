#!/bin/sh
# Runs the built program, $PROGRAM, on a real disk. It starts in an empty folder.
set -eu

printf 'port,agent\nApia,Tui\nSuva,Ana\n' > ports.csv
"$PROGRAM" office shore init --allowance 1000
"$PROGRAM" office shore seal ports.csv
"$PROGRAM" office shore export | cmp - ports.csv
