#!/bin/sh
# Like drawn.sh, but has a machine with AVX-512 run the AVX2 loops.
set -e
stet build drawn/main.stet --no-avx512 -o tmp/drawn-avx2
tmp/drawn-avx2
