#!/bin/sh
# Evenly spaced whole numbers may take up to five times as long as the same numbers jittered.
. test/support/bench.sh
build serials

run 1
