#!/bin/sh
# A script in Stet wouldn't be optimized, so this builds the benchmark and runs that.
set -e
stet build bench/rounded.stet -o tmp/rounded_speed --quiet
tmp/rounded_speed
