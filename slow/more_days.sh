#!/bin/sh
# Has Auntie play the first 40 squares, which takes a few minutes. Run it from the project's top.
set -e
stet build test/whole_days.stet
DAYS=40 tmp/whole_days
