#!/bin/sh
# A .stet script would get a development build, whose vector code runs a byte at a time.
set -e
stet build bench/many_lanes.stet -o tmp/many_lanes
tmp/many_lanes
