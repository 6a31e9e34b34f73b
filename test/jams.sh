#!/bin/sh
exec bench/run.sh jams 400000  # slow/jams.sh gives the random jams a million lanes too.
