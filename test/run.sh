#!/bin/sh
# Runs the built program, $PROGRAM, in an empty folder.
set -eu

"$PROGRAM" --help | grep -q usage

# A byte that isn't UTF-8 doesn't stop the presses.
printf 'I never gave up. \377\nNo\nNo\n' | "$PROGRAM" > out
grep -qF '"I never gave up"' out
