#!/bin/sh
set -e
# The rounds and the steps don't outgrow the logarithm of a network's size.

. test/built.inc
build steps
"$folder/steps"
