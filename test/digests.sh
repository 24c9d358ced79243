#!/bin/sh
# Runs the benchmark's jobs at full size, with real vectors and threads, which other tests don't get.
# The digests are those of the answers that core/plain/ gives. It's too slow for the city's jobs, so
# theirs only pin the package's own answers.
. test/support/bench.sh
build main

for cores in 1 4; do
  gives $cores customers all=aa192980c5ef0712
  gives $cores segments all=5794137d66ecd26f
  gives $cores colors all=5dc6b97cfd15407e
  gives $cores places all=bcd2beb1ecfdb63f
  gives $cores tiny all=95a20aa2296b3d9e
  gives $cores tiny-limited all=b8a4e7f21d1cc1c2
  gives $cores wide all=8a15fff0fca26e04
  gives $cores many-counts all=8f6aecadbb95d15a
  gives $cores many-groups all=5a371b15de5e922e
  gives $cores fours all=9e73a5ade70b717e
  gives $cores equal all=9f43636a41e7ad3d
  gives $cores ties all=9a959096c1a3c2dd
  gives $cores ties-limited all=5b9d023dbd2980bb
  gives $cores photo all=00a85fc761bed378
  gives $cores logo all=6ff88785e17b7bef
  gives $cores town all=8e866cfa8b72e95b
  gives $cores town-zero all=334c47b2de82f388
  gives $cores town-zeros all=f1c6d0763c4fe901
  gives $cores town-repeats all=ef59d339fb6750c7
  gives $cores town-outlier all=8db95c2085db80b5
  gives $cores town-whole all=dd2a18297cfe628c
  gives $cores city all=c043a9e04fe2729f
  gives $cores city-zero all=d32a590a5a01f295
done
