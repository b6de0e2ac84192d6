#!/bin/sh
# A script in Stet wouldn't be optimized, so this builds the benchmark and runs that.
set -e
stet build bench/readings.stet -o tmp/readings_speed --quiet
tmp/readings_speed
