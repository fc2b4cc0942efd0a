#!/bin/sh
# Runs built/insurer.stet as a user would, since a script in Stet isn't optimized.
set -e
folder=$(mktemp -d)
trap 'rm -rf "$folder"' EXIT
stet build test/built/insurer.stet -o "$folder/insurer"
"$folder/insurer"
