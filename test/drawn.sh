#!/bin/sh
# Runs the drawn operators in an optimized build, since no other uses real vector instructions.
set -e
stet build drawn/main.stet -o tmp/drawn
tmp/drawn
