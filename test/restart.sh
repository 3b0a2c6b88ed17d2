#!/bin/sh
# Saves an index of 100 million receipts, and then opens it and catches it up with 100,000 more. A
# wrong answer fails it, and so do saved bytes that take more than 2 a receipt.
set -e
stet build demo/load.stet -o tmp/load-restart
tmp/load-restart 100000000 restart
