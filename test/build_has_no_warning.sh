#!/bin/sh
# A build passes even if some of its JavaScript fails Stet's own check, and only warns about it.
set -eu

scratch=$(mktemp -d)
trap 'rm -rf "$scratch"' EXIT
stet build -o "$scratch/site" >"$scratch/said" 2>&1 || { cat "$scratch/said"; exit 1; }
! grep -i warning "$scratch/said"
