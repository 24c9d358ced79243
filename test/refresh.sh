#!/bin/sh
# Refreshing a city from last time's centers has to be quicker than dividing it afresh, and poor
# centers mustn't make it crawl. A busy machine gets three tries, and each job's best time counts.
# The digests are those of the answers that the first assignment gives without the market.
set -eu

folder=$(mktemp -d)
trap 'rm -r "$folder"' EXIT
stet build bench/refresh.stet -o "$folder/bench"

cat > "$folder/expected" <<END
afresh e02204bd35dad90a
unlimited 3e433812f31f6f35
limited fee41876bf5d7bbb
standardized d36761e53c6cee45
whole d39bcd8494adfa76
weightless 6b9837d61c1fb894
lost_outlier 21581370a7a95440
one_corner 9f5b058b124c964c
one_spot 3ef142a71cc0e5c9
END

STET_CORES=4 "$folder/bench" | awk '{ print $1, $4 }' | diff "$folder/expected" -

for _ in 1 2 3; do
  STET_CORES=1 "$folder/bench" afresh limited standardized one_corner one_spot >> "$folder/times"
  cat "$folder/times"
  if awk '{ print $1, $4 }' "$folder/times" | grep -vxFf "$folder/expected"; then exit 1; fi
  if awk '
    !($1 in best) || $2 < best[$1] { best[$1] = $2 }
    END {
      for (job in best) if (best[job] > 2 * best["afresh"]) exit 1
      exit 8 * best["limited"] > best["afresh"] || 8 * best["standardized"] > best["afresh"]
    }
  ' "$folder/times"; then
    exit 0
  fi
done

exit 1
