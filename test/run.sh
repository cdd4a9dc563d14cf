#!/bin/sh
# Tests the output and exit codes of the built program, $PROGRAM. It runs in an empty folder.
set -eu

# Runs a command, saves what it prints in the files out and err, and checks its exit code.
expect_exit() {
  expected_code=$1
  shift
  code=0
  "$@" > out 2> err || code=$?
  if [ "$code" != "$expected_code" ]; then
    echo "$*: expected exit code $expected_code, but got $code: $(cat err)"
    exit 1
  fi
}

expect_text() {
  grep -qF -- "$2" "$1" || { echo "expected '$2' in $1, but got: $(cat "$1")"; exit 1; }
}

here=$(dirname "$0")
seeker=$here/../demo/seeker.json
postings=$here/../demo/postings.json

expect_exit 0 "$PROGRAM" rank "$seeker" "$postings"
diff "$here/ranking.txt" out

expect_exit 0 "$PROGRAM" explain "$seeker" "$postings" store
expect_text out "Thu 2027-01-28 14:00-22:00  no bus home"

sed 's/commitments/comitments/' "$seeker" > misspelled
expect_exit 2 "$PROGRAM" rank misspelled "$postings"
expect_text err comitments

for stay in -1 1441 1.5 null '"60"'; do
  sed "s/\"travel\":/\"longest_stay\": $stay, &/" "$seeker" > staying
  expect_exit 2 "$PROGRAM" rank staying "$postings"
  expect_text err longest_stay
done

for limit in '"longest_week": -1' '"longest_week": 10081' '"longest_day": 0' '"longest_day": 1441' \
    '"shortest_rest": 0, "longest_day": 780' '"shortest_rest": 660'; do
  sed "s/\"travel\":/$limit, &/" "$seeker" > limited
  expect_exit 2 "$PROGRAM" rank limited "$postings"
  expect_text err "$(echo "$limit" | cut -d '"' -f 2)"
done

sed 's/"name": "the cafe"/&, "is_work": "yes"/' "$seeker" > working
expect_exit 2 "$PROGRAM" rank working "$postings"
expect_text err is_work

for walk in 0 361 12.5 null '"far"'; do
  sed "s/\"longest_journey\":/\"walk_all_the_way\": $walk, &/" "$seeker" > walking
  expect_exit 2 "$PROGRAM" rank walking "$postings"
  expect_text err walk_all_the_way
done

for walk in 1 360; do
  sed "s/\"longest_journey\":/\"walk_all_the_way\": $walk, &/" "$seeker" > walking
  expect_exit 0 "$PROGRAM" rank walking "$postings"
done

if [ -w /dev/full ]; then
  expect_exit 3 sh -c '"$@" > /dev/full' sh "$PROGRAM" rank "$seeker" "$postings"
  expect_text err "the output is incomplete"
fi

expect_exit 2 "$PROGRAM" rank "$seeker"

expect_exit 0 "$PROGRAM" --help
expect_text out usage
