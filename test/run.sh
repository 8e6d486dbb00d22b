#!/bin/sh
# Tests the output and exit codes of the built program, $PROGRAM. It runs in an empty folder.
set -eu

# Runs a command, saves what it prints in the files out and err, and checks its exit code.
expect_exit() {
  expected_code=$1
  shift
  code=0
  "$@" > out 2> err || code=$?
  if [ "$code" != "$expected_code" ]; then
    echo "$*: expected exit code $expected_code, but got $code: $(cat err)"
    exit 1
  fi
}

expect_text() {
  grep -qF -- "$2" "$1" || { echo "expected '$2' in $1, but got: $(cat "$1")"; exit 1; }
}

printf 'sail,handicap\nA,1\nB,0.5\n' > entries.csv
printf 'race,sail,elapsed\n1,A,1:00:00\n1,B,1:30:00\n' > times.csv
cat > expected <<'END'
2 boats, 1 race, 0 discards

Rank  Sail  Name  R1  Gross  Total
1     B           1       1      1
2     A           2       2      2
END
expect_exit 0 "$PROGRAM" entries.csv times.csv
diff expected out

# Standings that couldn't be written mustn't look like a success.
if [ -c /dev/full ]; then
  expect_exit 3 sh -c '"$PROGRAM" entries.csv times.csv > /dev/full'
  expect_text err 'the output is incomplete'
fi

printf 'race,sail,ruling,points\n1,C,DSQ,\n' > rulings.csv
expect_exit 1 "$PROGRAM" entries.csv times.csv rulings.csv
expect_text err "rulings.csv: line 2: C isn't in the entries"

expect_exit 2 "$PROGRAM" entries.csv missing
expect_text err 'no such file or folder'

expect_exit 0 "$PROGRAM" --help
expect_text out usage
expect_text out '-d NAME=N'
expect_text out '-p NAME:CODE=POINTS'
