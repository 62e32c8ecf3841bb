#!/bin/sh
# Tunes on many queries, on long ones, with a deep cutoff, in five folds, and with drops. Each run
# fails unless its held-out and any cross-validated quality come close to that of the formula that
# the grades were made from.
set -e
folder=$(mktemp -d)
trap 'rm -r "$folder"' EXIT
stet build bench/main.stet -o "$folder/bench"
"$folder/bench" 2000 100 10
"$folder/bench" 100 1000 10
"$folder/bench" 300 100 100
"$folder/bench" 1000 100 10 5
"$folder/bench" 1000 100 10 5 --drop
