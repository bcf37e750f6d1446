#!/bin/sh
# Runs the built program, $PROGRAM, in an empty folder, with real processes and signals.
set -e
recipe=$(dirname "$0")/../examples/antireflection.json

# Waits for a command to succeed, for up to 30 s.
eventually() {
  for _ in $(seq 3000); do
    if "$@"; then return; fi
    sleep 0.01
  done
  echo "this never happened: $*"
  exit 1
}

expect_exit() {
  code=0
  wait "$2" || code=$?
  [ "$code" = "$1" ] || { echo "expected exit code $1, but got $code"; exit 1; }
}

# The chamber's file is written after the controller's, so the exposure is in the journal too.
has_reached_layer() { grep -qs "\"layer\":$1," bench/lenses.json; }

"$PROGRAM" --help | grep -q usage
"$PROGRAM" check "$recipe" | grep -q '^680 nm'
"$PROGRAM" new batch "$recipe"

timeout 120 "$PROGRAM" chamber bench --speed 40 &
chamber=$!
trap 'kill $chamber' EXIT

# SIGTERM pauses the run, and leaves no doubt.
"$PROGRAM" run batch --chamber bench > out &
eventually has_reached_layer 1
kill -TERM $!
expect_exit 143 $!
grep -q '^paused' out

# SIGKILL during an exposure does. The controller is frozen until it's caught in one.
"$PROGRAM" run batch --chamber bench > out &
controller=$!
is_frozen_in_exposure() {
  kill -CONT $controller
  sleep 0.01
  kill -STOP $controller
  sleep 0.05
  tail -n 1 batch/journal | grep -q '"exposure"'
}

eventually has_reached_layer 2
eventually is_frozen_in_exposure
"$PROGRAM" status batch | grep -q '^Running layer'
kill -KILL $controller
expect_exit 137 $controller
"$PROGRAM" status batch | grep -q '^Interrupted in layer'

cp batch/journal before
"$PROGRAM" run batch --chamber bench > out
grep -q '^Complete, by revision 1' out
head -c "$(wc -c < before)" batch/journal | cmp - before
[ "$("$PROGRAM" history batch | grep -c ' finished at ')" = 6 ]
[ "$("$PROGRAM" inspect bench | wc -l)" = 7 ]
