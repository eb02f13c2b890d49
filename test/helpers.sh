# The scripts in this folder share these. There's no #! line, or this would be run as a test too.

# expect_exit CODE [ARGUMENT...] runs the built program, $PROGRAM, and checks its exit code. What it
# prints goes to the files `out` and `err`. Set `output` to use another file in place of `out`.
expect_exit() {
  expected_code=$1
  shift
  code=0
  "$PROGRAM" "$@" > "$output" 2> err || code=$?
  if [ "$code" != "$expected_code" ]; then
    fail "$*: expected exit code $expected_code, but got $code: $(cat err)"
  fi
}

output=out

# expect_count COUNT PATTERN checks how many lines of `out` match the pattern.
expect_count() {
  count=$(grep -c -- "$2" out || true)
  [ "$count" = "$1" ] || fail "expected $1 lines with '$2', but got $count"
}

fail() {
  echo "$1"
  exit 1
}
