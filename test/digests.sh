#!/bin/sh
# Runs the benchmark's jobs at full size, with real vectors and threads, which other tests don't get.
# The digests are those of the answers that core/plain/ gives. It's too slow for the city's jobs, so
# theirs only pin the package's own answers.
set -eu

folder=$(mktemp -d)
trap 'rm -r "$folder"' EXIT
stet build bench/main.stet -o "$folder/bench"

cat > "$folder/expected" <<END
customers aa192980c5ef0712
segments 5794137d66ecd26f
colors 5dc6b97cfd15407e
places bcd2beb1ecfdb63f
tiny 95a20aa2296b3d9e
tiny-limited b8a4e7f21d1cc1c2
wide 8a15fff0fca26e04
many-counts 8f6aecadbb95d15a
many-groups 5a371b15de5e922e
fours 9e73a5ade70b717e
equal 9f43636a41e7ad3d
ties 9a959096c1a3c2dd
ties-limited 5b9d023dbd2980bb
photo 00a85fc761bed378
logo 6ff88785e17b7bef
town 8e866cfa8b72e95b
town-zero 334c47b2de82f388
town-zeros f1c6d0763c4fe901
town-repeats ef59d339fb6750c7
town-outlier 8db95c2085db80b5
town-whole dd2a18297cfe628c
city c043a9e04fe2729f
city-zero d32a590a5a01f295
END

jobs=$(cut -d ' ' -f 1 "$folder/expected")
for cores in 1 4; do
  STET_CORES=$cores "$folder/bench" $jobs | awk '{ print $1, $4 }' | diff "$folder/expected" -
done
