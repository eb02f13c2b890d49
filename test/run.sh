#!/bin/sh
# Tests the output and exit codes of the built program, $PROGRAM. It runs in an empty folder.
set -eu
. "$(dirname "$0")/helpers.sh"

expect_text() {
  grep -qF -- "$2" "$1" || fail "expected '$2' in $1, but got: $(cat "$1")"
}

cat > in <<'END'
today 2027-01-06
object quilt 15000 lux-hours per 365 days
reserve quilt loan lyon 2027-11-01 to 2027-11-30 50 lux 8 hours
END
echo 'line 3: reserved quilt loan lyon' > expected
expect_exit 0 in
diff expected out

echo 'reserve quilt display spring 2027-03-01 to 2027-03-10 50 lux 8 hours' >> in
expect_exit 1 < in
expect_text out '2026-12-01 to 2027-11-30 would have 16,000 lux-hours, 1,000 too many'

if [ -w /dev/full ]; then
  (output=/dev/full; expect_exit 3 in)
fi

expect_exit 2 missing
expect_text err 'no such file or folder'

expect_exit 0 --help
expect_text out usage
