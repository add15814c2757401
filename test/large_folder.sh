#!/bin/sh
# The limit is for optimized code, so this builds the benchmark itself.
set -e
stet build bench/large_folder.stet -o tmp/large_folder
tmp/large_folder
