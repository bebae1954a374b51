#!/bin/sh
# Sends the largest map that there can be, which takes minutes and about 8 GB. Run it from the top.
set -e
stet build test/large_maps.stet -o tmp/large_maps
tmp/large_maps 32768
