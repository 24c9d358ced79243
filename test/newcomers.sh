#!/bin/sh
# Placing 100,000 newcomers in 64 groups may only take a few seconds, even if they fill every seat.
# The digests are those of the answers that the solver gives without a sample's prices, which takes
# up to half a minute.
. test/support/bench.sh
build main

takes 1 place-ordinary 3 seconds groups=67641511d337afbf
takes 4 place-ordinary 3 seconds groups=67641511d337afbf
takes 4 place-one-corner 3 seconds groups=fcc8770a2d872848
takes 4 place-weightless 3 seconds groups=0783e78fceb69faf
takes 4 place-wild-weights 6 seconds groups=db598fecf7f8b02e
takes 4 place-whole 3 seconds groups=0664b62cd3619c30
takes 4 place-one-spot 9 seconds groups=1cdca8657bc93b92
takes 4 place-many-axes 6 seconds groups=1ccb30bf544a7a30
