#!/bin/sh
# Placing 100,000 newcomers in 64 groups may only take a few seconds, even if they fill every seat.
# The digests are those of the answers that the solver gives without a sample's prices, which takes
# up to half a minute.
. test/support/bench.sh
build newcomers

takes 1 ordinary 3 seconds 67641511d337afbf
takes 4 ordinary 3 seconds 67641511d337afbf
takes 4 one_corner 3 seconds fcc8770a2d872848
takes 4 weightless 3 seconds 0783e78fceb69faf
takes 4 wild_weights 6 seconds db598fecf7f8b02e
takes 4 whole 3 seconds 0664b62cd3619c30
takes 4 one_spot 9 seconds 1cdca8657bc93b92
takes 4 many_axes 6 seconds 1ccb30bf544a7a30
