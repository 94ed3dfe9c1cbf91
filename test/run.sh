#!/bin/sh
# Plays the built program, $PROGRAM. It runs in an empty folder.
set -eu

expect_text() {
  grep -qF -- "$1" out || { echo "expected '$1', but got:"; tail -n 20 out; exit 1; }
}

# A whole season. Each line that doesn't suit the moment is refused, so these cover any complaint.
for _ in 1 2 3 4 5 6; do
  printf 'b2\nw\nw\nw\na3\nw\nw\nw\n'
done | "$PROGRAM" --town 3 > out
expect_text 'You told Mrs. Abbott, in No. 1'
expect_text 'without asking'
expect_text 'CODE OF MANNERS'
expect_text 'Mrs. Abbott catches you on the steps'

# Each question is printed before its answer is read, even into a file.
: > out
mkfifo typing
"$PROGRAM" < typing > out &
exec 3> typing
tries=0
until grep -q 'What do you advise Mrs. Abbott' out || [ "$tries" = 300 ]; do
  tries=$((tries + 1))
  sleep 0.1
done
expect_text 'What do you advise Mrs. Abbott'
exec 3>&-
wait $!
expect_text 'THE LAST WORD'

# Neither a line of 10 MB nor one that isn't UTF-8 stops the game.
{ head -c 10000000 /dev/zero | tr '\0' a; printf '\n\377\376\nc3\n'; } | "$PROGRAM" > out
[ "$(grep -c "typesetter can't use that" out)" = 2 ]
expect_text 'No. 1. To Mrs. Abbott, about the ladder.'

# After the change, a plea can be made as often as one likes, but it only pays once.
{ echo a4; yes 'times 1' | head -n 100000; } | "$PROGRAM" --town 7 --change 2 > out
[ "$(grep -c 'No. 1 is marked outdated' out)" = 1 ]
[ "$(grep -c "typesetter can't use that" out)" = 99999 ]
expect_text 'You leave the Bugle with 335 subscribers.'

# A reply for all can be typed as often as one likes, but only three complainers hear it.
{ printf 'b2\na5\na1\nc1\n'; yes 'all w' | head -n 100000; } | "$PROGRAM" --town 12 > out
[ "$(grep -c '^You withdraw No' out)" = 3 ]
[ "$(grep -c 'asks the same about' out)" = 2 ]
[ "$(grep -c "typesetter can't use that" out)" = 99999 ]
