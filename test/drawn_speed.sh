#!/bin/sh
# Runs optimized/drawn_speed.stet as a user would, since a script in Stet isn't optimized.
set -e
folder=$(mktemp -d)
trap 'rm -rf "$folder"' EXIT
stet build optimized/drawn_speed.stet -o "$folder/drawn_speed"
"$folder/drawn_speed"
