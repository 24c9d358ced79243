#!/bin/sh
# Evenly spaced whole numbers may take up to five times as long as the same numbers jittered.
set -eu

folder=$(mktemp -d)
trap 'rm -r "$folder"' EXIT
stet build bench/serials.stet -o "$folder/serials"
STET_CORES=1 "$folder/serials"
