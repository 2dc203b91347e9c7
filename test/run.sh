#!/bin/sh
# Tries the built program, $PROGRAM. It runs in an empty folder.
set -e

"$PROGRAM" --help | grep -q usage

# The same number gives the same river.
"$PROGRAM" --seed 7 < /dev/null > first
"$PROGRAM" --seed 7 < /dev/null > second
cmp first second

# A short season on river 7, whose mother lode is at F4.
printf 'go f4\npan\nstake\nbuild\ndig 10\nmap\nnotes\nhome\n' | "$PROGRAM" --seed 7 > out
grep -q 'through the trough' out
grep -q '@(F4) Fox' out
grep -q 'The mother lode was at F4' out
grep -q '^You take home 2[0-9][0-9]\.[0-9] g of gold' out

# The longest summer spends every meal on a pan.
yes pan | head -n 200 | "$PROGRAM" --seed 4294967295 > out
test "$(grep -c 'You swirl' out)" = 150
grep -q 'last of your provisions' out

# The longest spell of mining, and then a summer of nothing but trenches.
printf 'go a5\ntrench\nstake\nshaft\nmine 45\nmine 44\nnotes\n' | "$PROGRAM" --seed 15 > out
grep -q '^Too few meals' out
grep -q '^You mine for 44 days' out
for stream in a b c d e f g h; do
  for number in 1 2 3 4 5 6 7 8 9; do printf '%s\ntrench\nmap\nnotes\n' "$stream$number"; done
done | "$PROGRAM" --seed 7 > out
grep -q '^A9 *lesser vein *2\.2 g *-$' out
grep -q '^You take home' out

# With undo, there's no limit to the work in a summer. None of it shows in autumn.
yes "$(printf 'go f4\nundo')" | head -n 20000 | "$PROGRAM" --seed 7 > out
test "$(grep -c '^You think better of it' out)" = 10000
test "$(sed -n '/^AUTUMN/,$p' out)" = "$(sed -n '/^AUTUMN/,$p' first)"

# A line of ten megabytes is just another mistake.
{ head -c 10000000 /dev/zero | tr '\0' x; printf '\npan\n'; } | "$PROGRAM" > out
grep -q 'no order I know' out
grep -q '149 meals' out
