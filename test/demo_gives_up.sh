#!/bin/sh
# Gives the built demo a board whose exact counts would take more than its limit.
set -eu
folder=$(mktemp -d)
trap 'rm -rf "$folder"' EXIT
stet build demo/main.stet -o "$folder/demo"
stet build demo/draw_scattered.stet -o "$folder/draw"
"$folder/draw" > "$folder/board"
code=0
"$folder/demo" 32000 < "$folder/board" > "$folder/out" 2> "$folder/error" || code=$?
test "$code" -eq 3
test ! -s "$folder/out"
echo 'the board is too tangled to count' | diff - "$folder/error"
