#!/bin/sh
# Refreshing a city from last time's centers has to be quicker than dividing it afresh, and poor
# centers mustn't make it crawl. The digests are those of the answers that the first assignment
# gives without the market.
. test/support/bench.sh
build main

gives 4 city groups=e02204bd35dad90a
gives 4 refresh-unlimited groups=3e433812f31f6f35
gives 4 refresh-limited groups=fee41876bf5d7bbb
gives 4 refresh-standardized groups=d36761e53c6cee45
gives 4 refresh-whole groups=d39bcd8494adfa76
gives 4 refresh-weightless groups=6b9837d61c1fb894
gives 4 refresh-lost-outlier groups=21581370a7a95440
gives 4 refresh-one-corner groups=9f5b058b124c964c
gives 4 refresh-one-spot groups=3ef142a71cc0e5c9

gives 1 city groups=e02204bd35dad90a
takes 1 refresh-limited 0.125 city groups=fee41876bf5d7bbb
takes 1 refresh-standardized 0.125 city groups=d36761e53c6cee45
takes 1 refresh-one-corner 2 city groups=9f5b058b124c964c
takes 1 refresh-one-spot 2 city groups=3ef142a71cc0e5c9
