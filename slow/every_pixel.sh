#!/bin/sh
# Compares every pixel of a 4K lasso, and of other large cutouts, with the plain formula. It takes
# about seven minutes on four cores, so the gate leaves it out. Run it from the project's top.
set -e
folder=$(mktemp -d)
trap 'rm -rf "$folder"' EXIT
stet build -o "$folder/main"
stet build test/every_pixel.stet -o "$folder/every_pixel"
cd "$folder"
PROGRAM="$folder/main" ./every_pixel --large
