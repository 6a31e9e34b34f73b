#!/bin/sh
# A .stet script would get a development build, whose vector code runs a byte at a time.
set -e
stet build bench/car_parks.stet -o tmp/car_parks
tmp/car_parks
