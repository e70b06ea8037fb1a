#!/bin/sh
# Plays the built program, $PROGRAM. It runs in an empty folder.
set -e

printf 'tea\nwhy\ntwins\n' | "$PROGRAM" > out
grep -q 'Noted: Hodan needs 4 litres' out
