#!/bin/sh
# Tests the output and exit codes of the built program, $PROGRAM. It runs in an empty folder.
set -eu

# Runs a command, saves what it prints in the files out and err, and checks its exit code.
expect_exit() {
  expected_code=$1
  shift
  code=0
  "$@" > out 2> err || code=$?
  if [ "$code" != "$expected_code" ]; then
    echo "$*: expected exit code $expected_code, but got $code: $(cat err)"
    exit 1
  fi
}

expect_text() {
  grep -qF -- "$2" "$1" || { echo "expected '$2' in $1, but got: $(cat "$1")"; exit 1; }
}

cat > plan <<'END'
origin lat=48 lon=11
margin 1
station hill lat=48 lon=11 az_rate=3 el_rate=3 mask=5
pass north
2027-01-07T10:00:00Z 359 30
2027-01-07T10:00:01Z 1 30
END
expect_exit 0 "$PROGRAM" track - < plan
expect_text out 361.000

# Standard output is closed, so all that's printed is lost.
for command in schedule track; do
  expect_exit 3 sh -c '"$@" >&-' sh "$PROGRAM" "$command" plan
  expect_text err 'keyhole: the output is incomplete'
done

# The station is now away from the origin. Some of the output may get through before a write fails,
# so the warning can't wait for it. And a warning that can't be written changes nothing.
sed 's/^station hill/& height=31/' plan > away
for command in schedule track; do
  expect_exit 3 sh -c '"$@" >&-' sh "$PROGRAM" "$command" away
  expect_text err 'pass north needs ranges'

  "$PROGRAM" "$command" plan > unwarned
  for redirect in '' '2>&-' '2>/dev/full'; do
    expect_exit 0 sh -c "\"\$@\" $redirect" sh "$PROGRAM" "$command" away
    cmp out unwarned
  done
done

expect_exit 2 "$PROGRAM" track missing
expect_text err 'no such file or folder'

expect_exit 0 "$PROGRAM" --help
expect_text out usage
