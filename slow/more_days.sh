#!/bin/sh
# Plays 97 days, which takes about 25 minutes on four cores. Auntie has 42 of them, a player who
# only asks her has 5, and the rest go to players who don't read the streets. Run it from the
# project's top.
set -e
stet build test/whole_days.stet
ALL_DAYS=1 tmp/whole_days
