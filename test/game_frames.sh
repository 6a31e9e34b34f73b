#!/bin/sh
# A .stet script would get a development build, whose vector code runs a byte at a time.
set -e
stet build bench/game_frames.stet -o tmp/game_frames
tmp/game_frames
