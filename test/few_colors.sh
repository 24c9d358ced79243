#!/bin/sh
# Asking for more groups than there are distinct points mustn't take vastly longer than usual. The
# logo should take about twice as long as the photo. A busy machine gets three tries.
set -eu

folder=$(mktemp -d)
trap 'rm -r "$folder"' EXIT
stet build bench/main.stet -o "$folder/bench"

for _ in 1 2 3; do
  STET_CORES=1 "$folder/bench" photo logo > "$folder/times"
  cat "$folder/times"
  if awk '{ took[$1] = $2 } END { exit took["logo"] > 15 * took["photo"] }' "$folder/times"; then
    exit 0
  fi
done

exit 1
