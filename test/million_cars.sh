#!/bin/sh
# A .stet script would get a development build, whose vector code runs a byte at a time.
set -e
stet build bench/million_cars.stet -o tmp/million_cars
tmp/million_cars
