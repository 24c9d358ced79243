#!/bin/sh
# No everyday blemish in the data may make a job crawl.
set -eu

folder=$(mktemp -d)
trap 'rm -r "$folder"' EXIT
stet build bench/blemishes.stet -o "$folder/blemishes"
STET_CORES=1 "$folder/blemishes"
