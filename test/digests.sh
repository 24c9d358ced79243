#!/bin/sh
# Runs the benchmark's jobs at full size, with real vectors and threads, which other tests don't get.
# The digests are those of the answers that core/plain/ gives.
set -eu

folder=$(mktemp -d)
trap 'rm -r "$folder"' EXIT
stet build bench/main.stet -o "$folder/bench"

cat > "$folder/expected" <<END
customers daaa33cc75f8901f
segments 9a50d2b661588aa0
colors 5dc6b97cfd15407e
places bcd2beb1ecfdb63f
tiny 26b6a5d224a69f1b
tiny-limited b8a4e7f21d1cc1c2
wide 973f77dc363745d3
many-counts 757895c9e26e1455
many-groups 5a371b15de5e922e
fours 9e73a5ade70b717e
equal 9f43636a41e7ad3d
ties 9a959096c1a3c2dd
ties-limited bbcdfa3b47d0f17a
END

for cores in 1 4; do
  STET_CORES=$cores "$folder/bench" | awk '{ print $1, $4 }' | diff "$folder/expected" -
done
