#!/bin/sh
# Runs tests/large.stet as optimized code, with and without AVX-512.
set -e
stet build tests/large.stet -o tmp/large
tmp/large
stet build tests/large.stet --no-avx512 -o tmp/large
tmp/large
