#!/bin/sh
# test/large_brand.py with the most readers that a brand may have. It takes about three minutes.
# Run it in an empty folder, with the built server's path in PROGRAM and a free port in PORT.
set -e
READERS=1000000 exec "$(dirname "$0")/../test/large_brand.py"
