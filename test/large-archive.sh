#!/bin/sh
# Indexes 20 million receipts, and checks a million lookups of each kind. A wrong answer fails it.
set -e
stet build demo/bench.stet -o tmp/bench
tmp/bench 20000000
