#!/bin/sh
# Plays the built program, $PROGRAM. It runs in an empty folder.
set -e

printf '1\ntea\nwhy\ntwins\n' | "$PROGRAM" > out
grep -q 'Noted: Hodan needs 4 litres' out
