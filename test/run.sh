#!/bin/sh
# Tries the built program, $PROGRAM, on real files and pipes. It runs in an empty folder.
set -eu

printf 'Nd 1 0 0 0\nFe 0 1 0 0\nB 0 0 1 0\nNd2Fe14B 2 14 1 -0.06\n' > compounds
"$PROGRAM" compile compounds index
test "$(echo '2 15 1' | "$PROGRAM" find index)" = 'Fe 1/18 Nd2Fe14B 17/18'

# A caller can wait for each answer before it sends the next recipe, on one core or several. A bad
# recipe ends the run while the pipe is still open.
mkfifo recipes answers
for cores in 1 4; do
  for last in '' '1 2'; do
    STET_CORES=$cores timeout 60 "$PROGRAM" find index < recipes > answers 2> errors &
    exec 3> recipes 4< answers
    echo '2 14 1' >&3
    read -r answer <&4
    test "$answer" = 'Nd2Fe14B 1'
    echo '1 0 1' >&3
    read -r answer <&4
    test "$answer" = 'B 1/2 Nd 1/2'
    if [ -z "$last" ]; then
      exec 3>&-
      wait $!
    else
      echo "$last" >&3
      wait $! && exit 1
      test $? = 1
      grep -q 'line 3: expected three amounts' errors
    fi
    exec 3>&- 4<&-
  done
done

# So it can when it asks what's near.
timeout 60 "$PROGRAM" find index --within 1 < recipes > answers &
exec 3> recipes 4< answers
echo '2 15 1' >&3
read -r answer <&4
test "$answer" = 'Fe 1/18 Nd2Fe14B 17/18 # Nd 0.510000'
exec 3>&- 4<&-
wait $!

# And when it asks for percentages.
timeout 60 "$PROGRAM" find index --percent < recipes > answers &
exec 3> recipes 4< answers
echo '2 15 1' >&3
read -r answer <&4
test "$answer" = 'Fe 5.56% Nd2Fe14B 94.44%'
exec 3>&- 4<&-
wait $!

# A long input gets the same answers from a file, a redirection and a pipe.
awk 'BEGIN { for (i = 1; i <= 50000; i++) print i, i % 97, i % 13 }' > long
"$PROGRAM" find index long > expected
test "$(wc -l < expected)" -eq 50000
"$PROGRAM" find index < long | cmp - expected
cat long | "$PROGRAM" find index | cmp - expected

# Each command exits with 3 if it can't print. By then, compile has saved the index.
"$PROGRAM" compile compounds new > /dev/full 2> errors && exit 1
test $? = 3
grep -q "^phasemap: the index was saved, but its summary couldn't be printed" errors
cmp new index
"$PROGRAM" find index long > /dev/full 2> errors && exit 1
test $? = 3
"$PROGRAM" find index long --within 1 > /dev/full 2> errors && exit 1
test $? = 3
"$PROGRAM" list index > /dev/full 2> errors && exit 1
test $? = 3

# A file that's made while compile waits for its list is left alone too.
mkfifo slow_list
timeout 60 "$PROGRAM" compile slow_list late > summary 2> errors &
exec 3> slow_list
echo '2 15 1' > late
cat compounds >&3
exec 3>&-
wait $! && exit 1
test $? = 2
test ! -s summary
grep -q "^phasemap: won't replace \"late\", because it isn't an index" errors
test "$(cat late)" = '2 15 1'

# A folder, a pipe or a device isn't read to see what it holds. It just can't be written.
for target in . recipes /dev/zero; do
  timeout 60 "$PROGRAM" compile compounds "$target" 2> errors && exit 1
  test $? = 3
done
