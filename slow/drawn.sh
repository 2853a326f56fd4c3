#!/bin/sh
set -e
# Holds many more drawn networks to their memory. The runtime rounds a list's size in one way or
# another by how large it is, so the sizes are on both sides of where a share doubles.

cd "$(dirname "$0")/.."
test/drawn.sh 100 139 8000000
test/drawn.sh 200 239 16700000
test/drawn.sh 300 339 16800000
test/drawn.sh 400 419 34000000
test/drawn.sh 500 509 100000000
