#!/bin/sh
# Plays 97 days, which takes about 25 minutes on four cores. Auntie has 42 of them, a player who
# only asks her has 5, and the rest go to players who don't read the streets. Run it from the
# project's top.
set -e
stet build test/whole_days.stet
ALL_DAYS=1 tmp/whole_days

# Then it jams the crowd into a corner of each of the first 60 squares, which takes a few more.
stet build test/jams.stet
ALL_DAYS=1 tmp/jams
