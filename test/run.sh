#!/bin/sh
# Tests the output and exit codes of the built program, $PROGRAM. It runs in an empty folder.
set -eu

# Runs a command, saves what it prints in the files out and err, and checks its exit code.
expect_exit() {
  expected_code=$1
  shift
  code=0
  "$@" > out 2> err || code=$?
  if [ "$code" != "$expected_code" ]; then
    echo "$*: expected exit code $expected_code, but got $code: $(cat err)"
    exit 1
  fi
}

expect_text() {
  grep -qF -- "$2" "$1" || { echo "expected '$2' in $1, but got: $(cat "$1")"; exit 1; }
}

sample=$(dirname "$0")/../sample
expect_exit 0 "$PROGRAM" "$sample/ana" "$sample/ben"
diff "$sample/report.txt" out
expect_text err 'ben/002.txt:1: {shade> is never closed'

# The README's walk through settling the sample.
expect_exit 0 "$PROGRAM" "$sample/ana" "$sample/ben" --show questions
sed 's/^?/yes/' out > settled.txt
expect_exit 0 "$PROGRAM" "$sample/ana" "$sample/ben" --decisions settled.txt
expect_text out 'parking/cost    1    0     0       1      1     0'

mkdir ana ben
echo '{shade>Plant oaks.<shade}' > ana/1.txt
echo 'Plant oaks.' > ben/1.txt
expect_exit 0 "$PROGRAM" ana ben
expect_text out 'shade    1    0     0       1'

expect_exit 2 "$PROGRAM" ana ben --decisions decisions.txt
expect_text err 'decisions.txt: no such file or folder'

"$PROGRAM" ana ben --show questions | sed 's/^?/yes/' > decisions.txt
expect_exit 0 "$PROGRAM" ana ben --decisions decisions.txt
expect_text out 'shade    1    0     0       1      1     0'

if [ -w /dev/full ]; then
  expect_exit 3 sh -c '"$PROGRAM" ana ben > /dev/full'
  expect_text err 'the report is incomplete'
fi

echo 'Plant elms.' > ben/1.txt
expect_exit 1 "$PROGRAM" ana ben
expect_text err 'the texts differ'
expect_exit 1 "$PROGRAM" ana ben --decisions missing/decisions.txt

expect_exit 2 "$PROGRAM" ana missing
expect_text err 'no such file or folder'

expect_exit 0 "$PROGRAM" --help
expect_text out usage
expect_text out '--width N'
