#!/bin/sh
# Runs the built program, $PROGRAM, in an empty folder.
set -e
examples=$(dirname "$0")/../examples

"$PROGRAM" --help | grep -q usage
"$PROGRAM" check "$examples/antireflection.json" | grep -q '^680 nm'
