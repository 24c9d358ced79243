#!/bin/sh
# Refreshing a city from last time's centers has to be quicker than dividing it afresh, and poor
# centers mustn't make it crawl. The digests are those of the answers that the first assignment
# gives without the market.
. test/support/bench.sh
build refresh

gives 4 afresh e02204bd35dad90a
gives 4 unlimited 3e433812f31f6f35
gives 4 limited fee41876bf5d7bbb
gives 4 standardized d36761e53c6cee45
gives 4 whole d39bcd8494adfa76
gives 4 weightless 6b9837d61c1fb894
gives 4 lost_outlier 21581370a7a95440
gives 4 one_corner 9f5b058b124c964c
gives 4 one_spot 3ef142a71cc0e5c9

gives 1 afresh e02204bd35dad90a
takes 1 limited 0.125 afresh fee41876bf5d7bbb
takes 1 standardized 0.125 afresh d36761e53c6cee45
takes 1 one_corner 2 afresh 9f5b058b124c964c
takes 1 one_spot 2 afresh 3ef142a71cc0e5c9
