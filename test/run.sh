#!/bin/sh
# Tests the output and exit codes of the built program, $PROGRAM. It runs in an empty folder.
set -eu

# Runs a command, saves what it prints in the files out and err, and checks its exit code.
expect_exit() {
  expected_code=$1
  shift
  code=0
  "$@" > out 2> err || code=$?
  if [ "$code" != "$expected_code" ]; then
    echo "$*: expected exit code $expected_code, but got $code: $(cat err)"
    exit 1
  fi
}

expect_text() {
  grep -qF -- "$2" "$1" || { echo "expected '$2' in $1, but got: $(cat "$1")"; exit 1; }
}

printf 'station,allowed_change_cm_per_day\n51201,50\n' > stations
echo 'LAO 01027 51201 07072 10845 33120 51201 07072 61538=' > feed

expect_exit 0 "$PROGRAM" --stations stations feed
expect_text out '51201,2027-01-07T00:00:00Z,level,8.450,m,observed,yes'

sed 's/10845/10846/' feed > damaged
expect_exit 1 "$PROGRAM" --stations stations --doubts doubts < damaged
expect_text doubts '1,10846,,wrong_sum'
expect_exit 1 "$PROGRAM" --stations stations --doubts /dev/null damaged

# However the feed is handed over, and whichever name --doubts has for an input, neither changes.
cat stations damaged > original
ln damaged hard_link
ln -s damaged link
for doubts in damaged ./damaged hard_link link stations; do
  for feed in 'damaged' 'link' '< damaged' '- < damaged' '< hard_link' '/dev/stdin < damaged'; do
    expect_exit 2 sh -c "\"\$PROGRAM\" --stations stations --doubts $doubts $feed"
    expect_text err '--doubts is one of the inputs'
    cat stations damaged | cmp - original
  done
done

# Standard input is no input if the feed is named, or if there's nothing behind it.
expect_exit 1 "$PROGRAM" --stations stations --doubts doubts damaged < doubts
expect_exit 0 "$PROGRAM" --stations stations --doubts /dev/null < /dev/null

expect_exit 2 "$PROGRAM" --stations stations missing
expect_text err 'no such file or folder'

if [ -w /dev/full ]; then
  expect_exit 3 sh -c '"$PROGRAM" --stations stations feed > /dev/full'
  expect_exit 3 sh -c '"$PROGRAM" --stations stations damaged 2> /dev/full'
fi

# A signal doesn't lose the telegram that's open, though a named pipe still has its writer.
mkfifo line
rm err
exec 3<> line
"$PROGRAM" --stations stations line > out 2> err 3>&- &
reader=$!
echo "noise $(tr -d = < feed)" >&3
tries=0
until grep -qs noise err || [ $((tries += 1)) -gt 300 ]; do sleep 0.1; done
kill "$reader"
code=0
wait "$reader" || code=$?
exec 3>&-
[ "$code" = 143 ] || { echo "expected exit code 143, but got $code: $(cat err)"; exit 1; }
expect_text out '51201,2027-01-07T00:00:00Z,level,8.450,m,observed,yes'

expect_exit 0 "$PROGRAM" --help
expect_text out usage
