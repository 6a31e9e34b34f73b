#!/bin/sh
# Builds a benchmark and runs it, as in `bench/run.sh jams 400000`. Run it from the project's top.
#
# `stet run`, or a .stet script in test/, would get a development build, whose vector code runs a
# byte at a time.
set -e
name=$1
shift
stet build "bench/$name.stet" -o "tmp/$name"
"tmp/$name" "$@"
