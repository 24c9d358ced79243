#!/bin/sh
# No everyday blemish in the data may make a job crawl.
. test/support/bench.sh
build blemishes

run 1
