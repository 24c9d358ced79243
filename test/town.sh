#!/bin/sh
# With size limits, a blemish in the town's or the city's data may make it take up to five times as
# long. A busy machine gets three tries, and each job's best time counts.
set -eu

folder=$(mktemp -d)
trap 'rm -r "$folder"' EXIT
stet build bench/main.stet -o "$folder/bench"

for _ in 1 2 3; do
  STET_CORES=1 "$folder/bench" town town-zero town-zeros town-repeats town-outlier town-whole \
    city city-zero >> "$folder/times"
  cat "$folder/times"
  if awk '
    !($1 in best) || $2 < best[$1] { best[$1] = $2 }
    END { for (job in best) { split(job, words, "-"); if (best[job] > 5 * best[words[1]]) exit 1 } }
  ' "$folder/times"; then
    exit 0
  fi
done

exit 1
