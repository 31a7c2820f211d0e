#!/bin/sh
# Tests what a keeper and a player see when a file is corrected or copied, or a game is begun again.
set -eu
. "$ROOT/hosts/c/helpers.sh"
cp "$ROOT"/examples/norte/*.txt .
"$CLUB" new setup.txt 0.game

others_missing="Beto is missing, so earlier orders stand
Caridad is missing, so earlier orders stand"
all_missing="Ana is missing, so earlier orders stand
$others_missing"

# expect_nothing_waiting GAME PLAYER
expect_nothing_waiting() { echo "  None." | expect_in_report "$1" "$2" '1,/^ORDERS WAITING/d; p'; }

expect_club 0 "$all_missing" check 0.game

# Only its name tells one game's files from another's.
sed 's/^seed 1492/seed 7/' setup.txt > reseeded.txt
"$CLUB" new reseeded.txt reseeded.game
expect_club 0 "ana-1.txt: accepted for Ana
$others_missing" check reseeded.game ana-1.txt

sed 's/^game Norte/game Norte2/' setup.txt > renamed.txt
"$CLUB" new renamed.txt renamed.game
refusal="ana-1.txt: refused, line 1: the game being played is Norte2
$all_missing"
expect_club 1 "$refusal" check renamed.game ana-1.txt
expect_club 0 "$refusal
Turn 1 is played." play renamed.game renamed-1.game ana-1.txt

# A revision replaces the whole file, so one with no routes withdraws them all.
order_file Norte 1 Ana 'revision 2' > empty.txt
expect_club 0 "ana-1.txt: replaced by a higher revision
empty.txt: accepted for Ana
$others_missing" check 0.game ana-1.txt empty.txt
"$CLUB" play 0.game withdrawn.game ana-1.txt empty.txt > /dev/null
expect_receipt withdrawn.game Ana "Your orders for turn 1: revision 2 was accepted."
expect_due withdrawn.game Ana "Paloma is home now" "Gaviota is home now"
expect_nothing_waiting withdrawn.game Ana

# When a route's first line becomes a comment, its calls go to the boat above.
sed 's/^standing Gaviota/# &/' ana-1.txt > commented.txt
expect_club 0 "commented.txt: accepted for Ana
$others_missing
Turn 1 is played." play 0.game commented.game commented.txt
expect_in_report commented.game Ana '/took a voyage/,/called at/{/Day/!p;}' <<END
      Habana: buy 15 tobacco at 14
      Caibarién: sell all tobacco at 18
      Matanzas: buy all sugar at 8
      Habana: sell all sugar at 10
END
expect_due commented.game Ana "Paloma is due home on day 14, free for orders in turn 3" "Gaviota is home now"
expect_nothing_waiting commented.game Ana

# A million crates is just what `all` means, and one fewer is another order.
sed 's/buy all sugar/buy 1000000 sugar/' ana-1.txt > million.txt
expect_club 0 "ana-1.txt: accepted for Ana
million.txt: accepted for Ana
$others_missing
Turn 1 is played." play 0.game both.game ana-1.txt million.txt
"$CLUB" play 0.game alone.game ana-1.txt > /dev/null
cmp alone.game both.game

sed 's/buy all sugar/buy 999999 sugar/' ana-1.txt > fewer.txt
expect_club 1 "ana-1.txt: set aside, as Ana has other orders with this revision
fewer.txt: set aside, as Ana has other orders with this revision
$all_missing" check 0.game ana-1.txt fewer.txt
