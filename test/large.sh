#!/bin/sh
# Runs the built program, $PROGRAM, on far more rooms than a home has, and on the largest numbers.
set -e

echo 'room: Room 0, large, entrance' > many
for number in $(seq 1 29); do
  kind=''
  if [ $((number % 3)) = 0 ]; then kind=', private'; fi
  echo "room: Room $number, $((4 + number * 7 % 20))$kind"
  echo "wish: Room $number adjoins Room $((number / 2))"
  if [ $((number % 7)) = 0 ]; then echo "must: Room $number faces water"; fi
done >> many
"$PROGRAM" many -o many-out -n 2 --runs 4
test "$(grep -c "class='room'" many-out/sketch-2.svg)" = 30

printf 'shape: 9999 by 1\nroom: Bow, 9999, entrance\nroom: Stern, 9999, outdoor\n' > long
"$PROGRAM" long -o long-out -n 1
test "$(grep -c "class='room'" long-out/sketch-1.svg)" = 2

# Twenty alike cabins could trade names in 2 * 10^18 ways. In a single row, many of their layouts
# have the same census, so it's the search for a trade that has to tell them apart.
for shape in '3 by 2' '24 by 1'; do
  printf 'shape: %s\nroom: Hall, medium, entrance\n' "$shape" > cabins
  for number in 1 2 3; do echo "room: Store $number, 13"; done >> cabins
  for number in $(seq 1 20); do echo "room: Cabin $number, medium"; done >> cabins
  "$PROGRAM" cabins -o cabins-out --runs 4 --replace
  test "$(grep -c "class='room'" cabins-out/sketch-4.svg)" = 24
done

# Two floors of alike cabins, and then the most places that a flight could have.
printf 'room: Hall, large, entrance\nroom: Landing, large, upstairs\nstairs: Hall, Landing\n' > decks
for number in $(seq 1 14); do
  printf 'room: Cabin %s, medium\nroom: Loft %s, medium, upstairs\n' "$number" "$number"
  echo "wish: Loft $number overlies Cabin $number"
done >> decks
"$PROGRAM" decks -o decks-out -n 2 --runs 4
test "$(grep -c "class='room'" decks-out/sketch-2.svg)" = 30

for shape in '1 by 1' '9999 by 1'; do
  printf 'shape: %s\nroom: Hold, 9999, entrance\nroom: Roof, 9999, upstairs\n' "$shape" > barge
  printf 'stairs: Hold, Roof\nmust: Roof overlies Hold\n' >> barge
  "$PROGRAM" barge -o barge-out -n 1 --replace
  test "$(grep -c "class='stairs'" barge-out/sketch-1.svg)" = 2
done

# Every pair of thirty rooms is wished a solid wall, so each inner door goes against a wish.
echo 'room: Room 0, large, entrance' > walled
for number in $(seq 1 29); do
  echo "room: Room $number, $((4 + number * 7 % 20))"
  for other in $(seq 0 $((number - 1))); do echo "wish: Room $number backs onto Room $other"; done
done >> walled
"$PROGRAM" walled -o walled-out -n 1 --runs 4 > summary
test "$(grep -c "class='door'" walled-out/sketch-1.svg)" = 30

echo 'room: Hall, small, entrance' > studio
summary=$("$PROGRAM" studio -o studio-out -n 1 --runs 10000)
test "$summary" = 'sketch-1.svg meets 0 of 0 wishes'
