#!/bin/sh
exec bench/run.sh many_lanes
