#!/bin/sh
# Indexes two archives of 20 million receipts, and checks two million lookups in each. A wrong
# answer fails it. The second is also run without AVX-512, since that's other machine code.
set -e
for program in bench load; do
  stet build demo/$program.stet -o tmp/$program
  tmp/$program 20000000
done

stet build demo/load.stet --no-avx512 -o tmp/load-avx2
tmp/load-avx2 20000000
