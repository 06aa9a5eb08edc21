# What the scripts in this folder share. It has no #! line, so it isn't run as a test.

office() { "$PROGRAM" office shore "$@"; }
ship() { "$PROGRAM" ship kwai "$@"; }

expect_text() {
  grep -qF -- "$2" "$1" || { echo "expected '$2' in $1, but got: $(cat "$1")"; exit 1; }
}

# Runs a command that has to exit with 1, and leaves what it printed in `out` and `err`.
expect_failure() {
  code=0
  "$@" > out 2> err || code=$?
  [ "$code" = 1 ] || { echo "expected $* to exit with 1, but got $code"; exit 1; }
}
