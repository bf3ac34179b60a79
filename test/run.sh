#!/bin/sh
# Runs the built program, $PROGRAM, in an empty folder.
set -eu

"$PROGRAM" --help | grep -q usage
printf 'I ran \377 far\n' | "$PROGRAM" | grep -q 'I ran'
