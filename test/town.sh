#!/bin/sh
# With size limits, a blemish in the town's or the city's data may make it take up to five times as
# long.
. test/support/bench.sh
build main

takes 1 town-zero 5 town
takes 1 town-zeros 5 town
takes 1 town-repeats 5 town
takes 1 town-outlier 5 town
takes 1 town-whole 5 town
takes 1 city-zero 5 city
