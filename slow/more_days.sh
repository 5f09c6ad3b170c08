#!/bin/sh
# Has Auntie play the first 40 squares, and a wild player 8 of them, which takes several minutes.
# Run it from the project's top.
set -e
stet build test/whole_days.stet
DAYS=40 tmp/whole_days
