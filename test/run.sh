#!/bin/sh
# Tries the built program, $PROGRAM, on real files and pipes. It runs in an empty folder.
set -eu

printf 'Nd 1 0 0 0\nFe 0 1 0 0\nB 0 0 1 0\nNd2Fe14B 2 14 1 -0.06\n' > compounds
"$PROGRAM" compile compounds index
test "$(echo '2 15 1' | "$PROGRAM" find index)" = 'Fe 1/18 Nd2Fe14B 17/18'

# A caller can wait for each answer before it sends the next recipe.
mkfifo recipes answers
timeout 60 "$PROGRAM" find index < recipes > answers &
exec 3> recipes 4< answers
echo '2 14 1' >&3
read -r answer <&4
test "$answer" = 'Nd2Fe14B 1'
echo '1 0 1' >&3
read -r answer <&4
test "$answer" = 'B 1/2 Nd 1/2'
exec 3>&-
wait $!
