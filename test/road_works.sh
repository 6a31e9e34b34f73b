#!/bin/sh
# A .stet script would get a development build, whose vector code runs a byte at a time.
set -e
stet build bench/road_works.stet -o tmp/road_works
tmp/road_works
