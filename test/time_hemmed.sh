#!/bin/sh
# Holds the requests of bench/hemmed.stet to a second each. A .stet script would get a development
# build, which is over three times slower on them than the one that users run.
set -e
stet build bench/hemmed.stet -o tmp/hemmed
tmp/hemmed
