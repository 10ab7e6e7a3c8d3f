#!/bin/sh
# The proofs are about the Stet source, and a player runs the JavaScript that's made from it.
set -eu

# In JavaScript, Stet 56 gets `x == some(:case)` wrong if another case of that variant holds a value.
if grep -nE '[=!]= *some\(|some\([^()]*\) *[=!]=' site/src/*.stet site/src/*/*.stet; then
  echo "That comparison may give another answer in a browser. Write 'is some(…)' instead."
  exit 1
fi

stet test --js site/src/rules
