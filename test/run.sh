#!/bin/sh
# Tests the output and exit codes of the built program, $PROGRAM. It runs in an empty folder.
set -eu

# Runs a command, saves what it prints in the files out and err, and checks its exit code.
expect_exit() {
  expected_code=$1
  shift
  code=0
  "$@" > out 2> err || code=$?
  if [ "$code" != "$expected_code" ]; then
    echo "$*: expected exit code $expected_code, but got $code: $(cat err)"
    exit 1
  fi
}

expect_text() {
  grep -qF -- "$2" "$1" || { echo "expected '$2' in $1, but got: $(cat "$1")"; exit 1; }
}

cat > layout <<END
gap 3
track main from 0,0 heading 0 straight 1000
wagon coach pivots 280 body 400 30
END

echo 'post signal 500,20 diameter 1' > scenery
expect_exit 0 "$PROGRAM" layout scenery
expect_text out '4.499 to 4.501'

echo 'post signal 500,15 diameter 0.1' > scenery
expect_exit 1 "$PROGRAM" layout scenery
expect_text out 'Result: COLLISION'

ln -s scenery link.svg
echo 'post lamp 500,90 diameter 1' > more
for name in scenery link.svg; do
  expect_exit 2 "$PROGRAM" --svg "$name" layout more
  expect_text err "'$name'"
  expect_text scenery 'post signal'
done

expect_exit 2 "$PROGRAM" missing
expect_text err 'no such file or folder'

expect_exit 0 "$PROGRAM" --help
expect_text out usage
