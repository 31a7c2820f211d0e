#!/bin/sh
# Tests what the caller draws.
set -eu
. "$ROOT/hosts/c/helpers.sh"
cp "$ROOT"/examples/norte/*.txt .

"$CLUB" new setup.txt 0.game
"$CLUB" play 0.game 1.game ana-1.txt beto-1.txt > /dev/null
"$CLUB" report 1.game Ana > ana.txt
diff report-ana-1.txt ana.txt

# No boat has been to Baracoa, so Caridad's report is the same whether or not the others sailed.
"$CLUB" play 0.game idle.game > /dev/null
"$CLUB" report 1.game Caridad > busy.txt
"$CLUB" report idle.game Caridad > idle.txt
diff idle.txt busy.txt

# The orders in a report can be handed in as they are, and then do no more than a file with none.
order_file Norte 2 Ana "$(sed '1,/^ORDERS/d' ana.txt)" > again.txt
"$CLUB" check 1.game again.txt > /dev/null
"$CLUB" play 1.game 2.game again.txt > /dev/null
order_file Norte 2 Ana > none.txt
"$CLUB" play 1.game unchanged.game none.txt > /dev/null
cmp 2.game unchanged.game

# A long stretch of empty coast takes one row of the map.
sed 's/league 11/league 1000000/' setup.txt > far.txt
"$CLUB" new far.txt far.game
"$CLUB" report far.game Ana > far-report.txt
[ "$(grep -c '~' far-report.txt)" = 11 ]

# Three empty leagues still have a row each, and four don't.
for league in 12 13; do
  sed "s/league 11/league $league/" setup.txt > $league.txt
  "$CLUB" new $league.txt $league.game
done
expect_in_report 12.game Ana '/Gibara/,/Baracoa/p' <<END
    8  Gibara      O ~
    9              | ~
   10              | ~
   11              | ~
   12  Baracoa     O ~
END
expect_in_report 13.game Ana '/Gibara/,/Baracoa/p' <<END
    8  Gibara      O ~
                   : ~
   13  Baracoa     O ~
END
