#!/bin/sh
# Plays the benchmark's games. These digests of every answer are from the solver as it was before it
# was tuned, which weighed every part exactly on each refresh.
set -eu
folder=$(mktemp -d)
trap 'rm -rf "$folder"' EXIT
stet build bench/games.stet -o "$folder/games"
cat > "$folder/expected" <<'END'
30x16, 8 cells, played        3848 refreshes, digest 6749d0a6a9dc3539
30x16, 8 cells, scattered     3848 refreshes, digest eecb8760e438ae78
30x16, knight, played         3848 refreshes, digest 2afb1ccd9d93aeb2
30x16, knight, scattered      3848 refreshes, digest 18ed6f241b2cd9b2
30x16, 12 cells, played       3848 refreshes, digest dfdf67980a40c47f
30x16, 12 cells, scattered    3848 refreshes, digest a19d624c44ac4703
30x16, 24 cells, played       3848 refreshes, digest 88e63318a3d9f00f
30x16, 24 cells, scattered    3848 refreshes, digest 5852509b45486e00
100x100, 8 cells, played      80008 refreshes, digest bd6f62a7d804d239
100x100, 8 cells, scattered   80008 refreshes, digest 0c2f742569f89e99
END
"$folder/games" 8 | diff "$folder/expected" -

# The last kind would take minutes without a Tracker.
for kind in 0 1 2 3 4 5 6 7 8; do "$folder/games" 8 $kind solve; done > "$folder/solved"
head -n 9 "$folder/expected" | diff - "$folder/solved"
