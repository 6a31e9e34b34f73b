#!/bin/sh
# A .stet script would get a development build, whose vector code runs a byte at a time.
set -e
stet build bench/new_shares.stet -o tmp/new_shares
tmp/new_shares
