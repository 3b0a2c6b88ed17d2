#!/bin/sh
# Indexes two archives of 20 million receipts, and checks two million lookups in each. A wrong
# answer fails it.
set -e
for program in bench load; do
  stet build demo/$program.stet -o tmp/$program
  tmp/$program 20000000
done
