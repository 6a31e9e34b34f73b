#!/bin/sh
# A .stet script would get a development build, whose vector code runs a byte at a time.
set -e
stet build bench/long_roads.stet -o tmp/long_roads
tmp/long_roads
