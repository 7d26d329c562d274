#!/bin/sh
# Runs the built program, $PROGRAM, on a home of a real size. It starts in an empty folder.
set -e

"$PROGRAM" "$(dirname "$0")/../examples/okafors.txt" -o out > summary
for number in 1 2 3 4; do
  grep -Eq "^sketch-$number.svg meets 1[12] of 12 wishes$" summary
  test "$(grep -c "class='room'" "out/sketch-$number.svg")" = 8
done

# This is README.md's example.
"$PROGRAM" "$(dirname "$0")/../examples/narrow-slip.txt" -o slip > summary
sed -n '/^    sketch-1.svg meets/,/^$/s/^    //p' "$(dirname "$0")/../README.md" | diff - summary

# Fewer searches lead to other sketches, which shows that --runs is heeded.
"$PROGRAM" "$(dirname "$0")/../examples/okafors.txt" -o hasty --runs 1 > summary
test "$(cat hasty/*.svg | cksum)" != "$(cat out/*.svg | cksum)"

# If the summary can't be written, the sketches are saved all the same.
if [ -w /dev/full ]; then
  status=0
  "$PROGRAM" "$(dirname "$0")/../examples/okafors.txt" -o unsummed --runs 1 > /dev/full || status=$?
  test "$status" = 101
  test "$(cat unsummed/*.svg | cksum)" = "$(cat hasty/*.svg | cksum)"
fi

"$PROGRAM" "$(dirname "$0")/../examples/two-floors.txt" -o floors > summary
for number in 1 2 3 4; do
  grep -q "^sketch-$number.svg meets 8 of 8 wishes$" summary
  test "$(grep -c "class='room'" "floors/sketch-$number.svg")" = 10
  test "$(grep -c "class='stairs'" "floors/sketch-$number.svg")" = 2
done

# Where no file may be as large as a sketch, --replace leaves the folder as it was.
cp -R out kept
status=0
(trap '' XFSZ; ulimit -f 2; "$PROGRAM" "$(dirname "$0")/../examples/okafors.txt" -o out --runs 1 --replace) 2> complaint || status=$?
test "$status" = 3
diff -r kept out
