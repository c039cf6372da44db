#!/bin/sh
# Runs the built program, $PROGRAM, with its C half, on real files. It starts in an empty folder.
set -eu
demo=$(dirname "$0")/../demo

expect_exit() {
  expected_code=$1
  shift
  code=0
  "$@" || code=$?
  if [ "$code" != "$expected_code" ]; then
    echo "$*: expected exit code $expected_code, but got $code" >&2
    exit 1
  fi
}

"$PROGRAM" "$demo/telescope.json" "$demo/night.csv" > report
diff "$demo/report.txt" report
"$PROGRAM" "$demo/telescope.json" "$demo/night.csv" --plan > report
diff "$demo/plan.txt" report
"$PROGRAM" --csv "$demo/telescope.json" "$demo/night.csv" > choices
diff "$demo/choices.csv" choices

expect_exit 2 "$PROGRAM" "$demo/telescope.json" missing
if [ -w /dev/full ]; then
  expect_exit 3 "$PROGRAM" "$demo/telescope.json" "$demo/night.csv" > /dev/full
  expect_exit 3 "$PROGRAM" --csv "$demo/telescope.json" "$demo/night.csv" > /dev/full
fi
