#!/bin/sh
# Checks the peak memory of a program that keeps entries and findings from a large heap.
set -e
program=$(mktemp)
trap 'rm -f "$program"' EXIT
stet build bench/memory/main.stet -o "$program"
"$program"
