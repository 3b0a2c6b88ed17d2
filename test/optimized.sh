#!/bin/sh
# Runs the tests of oddly shaped archives on the processor's vector instructions. A plain
# `stet test` runs that code a lane at a time, and the large archives have only usual references.
set -e
stet test tests/model.tests --optimized
stet test tests/plain.tests --optimized
stet test tests/forged.tests --optimized
stet test tests/saving.tests --optimized
