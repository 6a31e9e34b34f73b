#!/bin/sh
exec bench/run.sh long_roads
