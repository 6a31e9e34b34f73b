#!/bin/sh
# A .stet script would get a development build, whose vector code runs a byte at a time.
set -e
stet build bench/jams.stet -o tmp/jams
tmp/jams 400000  # slow/jams.sh gives the random jams a million lanes too.
