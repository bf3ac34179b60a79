#!/bin/sh
# Runs the built program, $PROGRAM, in an empty folder.
set -eu

"$PROGRAM" --help | grep -q usage

# A byte that isn't UTF-8 doesn't stop the presses.
printf 'I never gave up. \377\nNo\nNo\n' | "$PROGRAM" > out
grep -qF '"I never gave up"' out

# This is the example in README.md.
printf '%s\n' 'I never gave up. Gerald is lovely, but the hill was a disgrace.' '' '' |
  "$PROGRAM" | grep -E '^--- THE [BDS]|^      "' > out
cmp out - <<'END'
--- THE BEACON -------------------------------------------------------------
      "I never gave up. Gerald is lovely"
--- THE DAILY CLASH --------------------------------------------------------
      "Gerald [...] was a disgrace"
--- THE SNOOP --------------------------------------------------------------
      "I [...] gave up"
END
