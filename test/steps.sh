#!/bin/sh
set -e
# The program fails if the rounds or the steps outgrow the logarithm of a network's size.

folder=$(mktemp -d)
trap 'rm -r "$folder"' EXIT
stet build bench/steps.stet -o "$folder/steps"
"$folder/steps"
