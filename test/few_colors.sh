#!/bin/sh
# Asking for more groups than there are distinct points mustn't take vastly longer than usual. The
# logo should take about twice as long as the photo.
. test/support/bench.sh
build main

takes 1 logo 15 photo
