#!/bin/sh
# Placing 100,000 newcomers in 64 groups may only take a few seconds, even if they fill every seat.
# A busy machine gets three tries at each job. The digests are those of the answers that the solver
# gives without a sample's prices, which takes up to half a minute.
set -eu

folder=$(mktemp -d)
trap 'rm -r "$folder"' EXIT
stet build bench/newcomers.stet -o "$folder/bench"

check() {
  for _ in 1 2 3; do
    STET_CORES=$1 "$folder/bench" "$2" | tee "$folder/line"
    test "$(awk '{ print $4 }' "$folder/line")" = "$4"
    if awk -v most="$3" '{ exit $2 > most }' "$folder/line"; then return 0; fi
  done

  return 1
}

# The cores, the job, its most seconds and its digest.
check 1 ordinary 3 67641511d337afbf
check 4 ordinary 3 67641511d337afbf
check 4 one_corner 3 fcc8770a2d872848
check 4 weightless 3 0783e78fceb69faf
check 4 wild_weights 6 db598fecf7f8b02e
check 4 whole 3 0664b62cd3619c30
check 4 one_spot 9 1cdca8657bc93b92
check 4 many_axes 6 1ccb30bf544a7a30
