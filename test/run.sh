#!/bin/sh
# Runs the built program, $PROGRAM, on the example, with real files and the real clock.
set -eu

cp -R "$(dirname "$0")/../example" town
rm -f town/memory.json

"$PROGRAM" --area town update - < town/monday.csv > out
grep -q soo-1 out
"$PROGRAM" --area town plan | grep -q soo-1
