#!/bin/sh
# Tests the output and exit codes of the built program, $PROGRAM. It runs in an empty folder.
set -eu

# Runs a command, saves what it prints in the files out and err, and checks its exit code.
expect_exit() {
  expected_code=$1
  shift
  code=0
  "$@" > out 2> err || code=$?
  if [ "$code" != "$expected_code" ]; then
    echo "$*: expected exit code $expected_code, but got $code: $(cat err)"
    exit 1
  fi
}

expect_text() {
  grep -qF -- "$2" "$1" || { echo "expected '$2' in $1, but got: $(cat "$1")"; exit 1; }
}

printf 'question: Is it?\n* Yes\n- No\n' > exam.txt
expect_exit 0 "$PROGRAM" check exam.txt
expect_text out '1 question'

expect_exit 0 "$PROGRAM" make exam.txt plan.json --versions 2
expect_exit 2 "$PROGRAM" make exam.txt plan.json --versions 2

# A candidate answers "Yes" on each paper, and the sheets come through a pipe.
for version in 1 2; do
  expect_exit 0 "$PROGRAM" paper exam.txt plan.json $version
  echo "ann$version,$version,$(sed -n 's/^ *\(.\)\. Yes$/\1/p' out)" >> sheets.csv
done
cat sheets.csv | expect_exit 0 "$PROGRAM" score exam.txt plan.json - --out results
expect_text out '2 scored, with a mean of 1.0 out of 1'

echo 'bo,3,A' >> sheets.csv
expect_exit 1 "$PROGRAM" score exam.txt plan.json sheets.csv --out results
expect_text results/review.csv 'no version has this code'

# The rulings may come through a pipe too.
echo 'void,3,bo' | expect_exit 0 "$PROGRAM" score exam.txt plan.json sheets.csv --out results \
  --rulings /dev/stdin
expect_text results/ruled.csv '3,bo,3,void,'

# The sheets have a report's name, and are given as standard input.
mkdir scans
cp sheets.csv scans/scores.csv
expect_exit 2 "$PROGRAM" score exam.txt plan.json - --out scans < scans/scores.csv
expect_text err 'would replace an input'
cmp sheets.csv scans/scores.csv

# The program that should pipe the sheets in has failed.
cp results/scores.csv earlier.csv
cat missing.csv 2> /dev/null | expect_exit 2 "$PROGRAM" score exam.txt plan.json - --out results
expect_text err 'no sheets'
cmp earlier.csv results/scores.csv

# A command whose output is lost has failed, whether or not any sheet needs review.
head -1 sheets.csv > good.csv
for command in 'check exam.txt' 'make exam.txt other.json -n 2' 'paper exam.txt plan.json 1' \
  'score exam.txt plan.json sheets.csv -o results' 'score exam.txt plan.json good.csv -o results'
do
  expect_exit 2 sh -c "\"\$PROGRAM\" $command > /dev/full"
  expect_text err 'standard output'
done

expect_exit 2 "$PROGRAM" check missing
expect_text err 'no such file or folder'

expect_exit 0 "$PROGRAM" --help
expect_text out usage
