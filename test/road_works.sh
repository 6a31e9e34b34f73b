#!/bin/sh
exec bench/run.sh road_works
