#!/bin/sh
# Runs the benchmark, which checks its own answers on heaps of a million objects.
set -e
program=$(mktemp)
trap 'rm -f "$program"' EXIT
stet build bench/main.stet -o "$program"
"$program"
