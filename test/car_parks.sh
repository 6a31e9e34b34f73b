#!/bin/sh
exec bench/run.sh car_parks
