#!/bin/sh
# Like drawn.sh, but for sums and products of sums and products.
set -e
stet build drawn/main.stet -o tmp/drawn-nests
tmp/drawn-nests nests
