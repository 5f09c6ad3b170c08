#!/bin/sh
# Plays 91 days, which takes about 25 minutes on four cores. Auntie has 42 of them, and the rest go
# to players who don't read the streets. Run it from the project's top.
set -e
stet build test/whole_days.stet
ALL_DAYS=1 tmp/whole_days
