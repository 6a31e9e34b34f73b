#!/bin/sh
# Times every jam at its full size, which can take over a minute. Run it from the project's top after
# changing the search for rings.
exec bench/run.sh jams
