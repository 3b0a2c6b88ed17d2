#!/bin/sh
# Runs the tests of oddly shaped archives on the processor's vector instructions. A plain
# `stet test` runs that code a lane at a time, and the large archives have only usual references.
set -e
for name in model plain forged saving editions stored_blanks; do
  stet test tests/$name.tests --optimized
done
