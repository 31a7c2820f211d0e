#!/bin/sh
# Tests how the caller words the accounts.
set -eu
. "$ROOT/hosts/c/helpers.sh"

# This is Costa, changed so that the accounts need every wording. Matanzas has one crate of coffee to
# sell out of, Gibara has a full warehouse of sugar, Gaviota is small and poor, and Caridad has no boats.
sed '/^port Matanzas/a\
stall coffee stock 1 room 1 price 1 1 change 0 0
s/stall coffee stock 2 room 2/stall sugar stock 1 room 1/
s/Gaviota hold 5 coins 10/Gaviota hold 1 coins 2/
/^end/i\
player Caridad home Gibara' "$ROOT/tests/costa.txt" > setup.txt

order_file Costa 1 Ana '
voyage Paloma
  call Matanzas
    buy 5 sugar at 5
    buy 2 coffee at 9
  call Habana
    sell all sugar at 18
    sell 1 coffee at 0
  call Gibara
    sell 1 sugar at 0
standing Gaviota
  call Matanzas
    buy all sugar at 20
    sell 1 coffee at 0' > ana.txt
order_file Costa 2 Beto 'voyage Sardina\ncall Matanzas\nbuy 1 sugar at 9\ncall Matanzas\nbuy all sugar at 20' > beto.txt

"$CLUB" new setup.txt 0.game
"$CLUB" play 0.game 1.game ana.txt > /dev/null
"$CLUB" play 1.game 2.game beto.txt > /dev/null
"$CLUB" play 2.game 3.game > /dev/null

expect_accounts 1.game Ana <<END
  Paloma, hold of 5 crates
    Paloma is due home on day 19, free for orders in turn 3
    Day 1: took a voyage, with 100 coins
      Matanzas: buy 5 sugar at 5, buy 2 coffee at 9
      Habana: sell all sugar at 18, sell 1 coffee at 0
      Gibara: sell 1 sugar at 0
    Day 3: called at Matanzas, no wait, leaving 87 coins, 3 sugar, 1 coffee
      buy 5 sugar at 5: bought 3 for 12, too dear at 6
      buy 2 coffee at 9: bought 1 for 1, sold out
    Day 6: called at Habana, no wait, leaving 124 coins, 1 sugar, 1 coffee
      sell all sugar at 18: sold 2 for 37, too cheap at 17
      sell 1 coffee at 0: sold none, not dealt in here
    Calls left as of day 6:
      Gibara: sell 1 sugar at 0
  Gaviota, hold of 1 crate
    Gaviota is due home on day 10, free for orders in turn 2
    Day 1: took standing orders, with 2 coins
      Matanzas: buy all sugar at 20, sell 1 coffee at 0
    Day 3: called at Matanzas, no wait, leaving 2 coins
      buy all sugar at 20: bought none, too few coins at 6
      sell 1 coffee at 0: sold none, none left aboard
    Day 6: took standing orders, with 2 coins
      Matanzas: buy all sugar at 20, sell 1 coffee at 0
    Calls left as of day 6: all those just taken
END

expect_accounts 1.game Beto <<END
  Sardina, hold of 5 crates: no entries yet
    Sardina is home now
END

expect_accounts 1.game Caridad <<END
  None.
END

expect_accounts 2.game Beto <<END
  Sardina, hold of 5 crates
    Sardina is home now
    Day 8: took a voyage, with 100 coins
      Matanzas: buy 1 sugar at 9
      Matanzas: buy all sugar at 20
    Day 10: called at Matanzas, no wait, leaving 94 coins, 1 sugar
      buy 1 sugar at 9: bought 1 for 6
    Day 11: called at Matanzas, no wait, leaving 60 coins, 5 sugar
      buy all sugar at 20: bought 4 for 34, hold full
    Calls left as of day 11: none
END

expect_accounts 3.game Ana <<END
  Paloma, hold of 5 crates
    Paloma is home now
    Day 13: called at Gibara, no wait, leaving 124 coins, 1 sugar, 1 coffee
      sell 1 sugar at 0: sold none, warehouse full
    Calls left as of day 13: none
  Gaviota, hold of 1 crate
    Gaviota is due home on day 25, free for orders in turn 4
    Day 13: called at Matanzas, no wait, leaving 2 coins
      buy all sugar at 20: bought none, too few coins at 11
      sell 1 coffee at 0: sold none, none left aboard
    Day 16: took standing orders, with 2 coins
      Matanzas: buy all sugar at 20, sell 1 coffee at 0
    Day 18: called at Matanzas, no wait, leaving 2 coins
      buy all sugar at 20: bought none, too few coins at 11
      sell 1 coffee at 0: sold none, none left aboard
    Day 21: took standing orders, with 2 coins
      Matanzas: buy all sugar at 20, sell 1 coffee at 0
    Calls left as of day 21: all those just taken
END

expect_accounts 3.game Beto <<END
  Sardina, hold of 5 crates: no new entries
    Sardina is home now
    Calls left as of day 11: none
END

# Three boats want Habana's one berth on day 1.
order_file Costa 1 Ana 'voyage Paloma\ncall Habana\nvoyage Gaviota\ncall Habana' > ana.txt
order_file Costa 1 Beto 'voyage Sardina\ncall Habana' > beto.txt
"$CLUB" play 0.game crowded.game ana.txt beto.txt > /dev/null
for player in Ana Beto; do "$CLUB" report crowded.game $player; done | grep called | sed 's/, leaving.*//' | sort > waits.txt
diff - waits.txt <<END
    Day 1: called at Habana, no wait
    Day 2: called at Habana, waited 1 day
    Day 3: called at Habana, waited 2 days
END
