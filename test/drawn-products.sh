#!/bin/sh
# Like drawn.sh and drawn-avx2.sh, but for products that share an axis.
set -e
stet build drawn/main.stet -o tmp/drawn-products
tmp/drawn-products products
stet build drawn/main.stet --no-avx512 -o tmp/drawn-products
tmp/drawn-products products
