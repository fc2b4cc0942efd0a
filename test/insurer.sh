#!/bin/sh
# Runs optimized/insurer.stet as a user would, since a script in Stet isn't optimized.
set -e
folder=$(mktemp -d)
trap 'rm -rf "$folder"' EXIT
stet build optimized/insurer.stet -o "$folder/insurer"
"$folder/insurer"
