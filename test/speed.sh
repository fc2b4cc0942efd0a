#!/bin/sh
# Runs optimized/speed.stet as a user would, since a script in Stet isn't optimized.
set -e
folder=$(mktemp -d)
trap 'rm -rf "$folder"' EXIT
stet build optimized/speed.stet -o "$folder/speed"
"$folder/speed"
