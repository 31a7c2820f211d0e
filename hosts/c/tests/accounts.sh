#!/bin/sh
# Tests how the caller words the accounts. It runs in an empty folder, with CLUB and ROOT set.
set -eu

# expect GAME PLAYER, with the wanted lines as its input
expect() {
  "$CLUB" report "$1" "$2" | sed "1,/^CAPTAINS' ACCOUNTS/d; /^\$/,\$d" > drawn.txt
  diff - drawn.txt
}

cat > setup.txt <<END
game Costa
seed 1
goods sugar coffee
port Habana league 0 berths 1
  stall sugar stock 0 room 10 price 10 19 change 0 0
port Matanzas league 2 berths 2
  stall sugar stock 10 room 10 price 3 12 change 0 0
  stall coffee stock 1 room 1 price 1 1 change 0 0
port Gibara league 6 berths 1
  stall sugar stock 1 room 1 price 5 5 change 0 0
player Ana home Habana
  boat Paloma hold 5 coins 100
  boat Gaviota hold 1 coins 2
player Beto home Habana
  boat Sardina hold 5 coins 100
player Caridad home Gibara
end
END
cat > ana.txt <<END
game Costa
turn 1
player Ana
voyage Paloma
  call Matanzas
    buy 5 sugar at 5
    buy 2 coffee at 9
  call Habana
    sell all sugar at 18
    sell 1 coffee at 0
  call Gibara
    sell 1 sugar at 0
standing Gaviota
  call Matanzas
    buy all sugar at 20
    sell 1 coffee at 0
end
END
printf 'game Costa\nturn 2\nplayer Beto\nvoyage Sardina\ncall Matanzas\nbuy 1 sugar at 9\ncall Matanzas\nbuy all sugar at 20\nend' > beto.txt

"$CLUB" new setup.txt 0.game
"$CLUB" play 0.game 1.game ana.txt > /dev/null
"$CLUB" play 1.game 2.game beto.txt > /dev/null
"$CLUB" play 2.game 3.game > /dev/null

expect 1.game Ana <<END
  Paloma, hold of 5 crates
    Paloma is due home on day 19, free for orders in turn 3
    Day 1: took a voyage, with 100 coins
      Matanzas: buy 5 sugar at 5, buy 2 coffee at 9
      Habana: sell all sugar at 18, sell 1 coffee at 0
      Gibara: sell 1 sugar at 0
    Day 3: called at Matanzas, no wait, leaving 87 coins, 3 sugar, 1 coffee
      buy 5 sugar at 5: bought 3 for 12, too dear at 6
      buy 2 coffee at 9: bought 1 for 1, sold out
    Day 6: called at Habana, no wait, leaving 124 coins, 1 sugar, 1 coffee
      sell all sugar at 18: sold 2 for 37, too cheap at 17
      sell 1 coffee at 0: sold none, not dealt in here
    Calls left as of day 6:
      Gibara: sell 1 sugar at 0
  Gaviota, hold of 1 crate
    Gaviota is due home on day 10, free for orders in turn 2
    Day 1: took standing orders, with 2 coins
      Matanzas: buy all sugar at 20, sell 1 coffee at 0
    Day 3: called at Matanzas, no wait, leaving 2 coins
      buy all sugar at 20: bought none, too few coins at 6
      sell 1 coffee at 0: sold none, none left aboard
    Day 6: took standing orders, with 2 coins
      Matanzas: buy all sugar at 20, sell 1 coffee at 0
    Calls left as of day 6: all those just taken
END

expect 1.game Beto <<END
  Sardina, hold of 5 crates: no entries yet
    Sardina is home now
END

expect 1.game Caridad <<END
  None.
END

expect 2.game Beto <<END
  Sardina, hold of 5 crates
    Sardina is home now
    Day 8: took a voyage, with 100 coins
      Matanzas: buy 1 sugar at 9
      Matanzas: buy all sugar at 20
    Day 10: called at Matanzas, no wait, leaving 94 coins, 1 sugar
      buy 1 sugar at 9: bought 1 for 6
    Day 11: called at Matanzas, no wait, leaving 60 coins, 5 sugar
      buy all sugar at 20: bought 4 for 34, hold full
    Calls left as of day 11: none
END

expect 3.game Ana <<END
  Paloma, hold of 5 crates
    Paloma is home now
    Day 13: called at Gibara, no wait, leaving 124 coins, 1 sugar, 1 coffee
      sell 1 sugar at 0: sold none, warehouse full
    Calls left as of day 13: none
  Gaviota, hold of 1 crate
    Gaviota is due home on day 25, free for orders in turn 4
    Day 13: called at Matanzas, no wait, leaving 2 coins
      buy all sugar at 20: bought none, too few coins at 11
      sell 1 coffee at 0: sold none, none left aboard
    Day 16: took standing orders, with 2 coins
      Matanzas: buy all sugar at 20, sell 1 coffee at 0
    Day 18: called at Matanzas, no wait, leaving 2 coins
      buy all sugar at 20: bought none, too few coins at 11
      sell 1 coffee at 0: sold none, none left aboard
    Day 21: took standing orders, with 2 coins
      Matanzas: buy all sugar at 20, sell 1 coffee at 0
    Calls left as of day 21: all those just taken
END

expect 3.game Beto <<END
  Sardina, hold of 5 crates: no new entries
    Sardina is home now
    Calls left as of day 11: none
END

# Three boats want Habana's one berth on day 1.
printf 'game Costa\nturn 1\nplayer Ana\nvoyage Paloma\ncall Habana\nvoyage Gaviota\ncall Habana\nend' > ana.txt
printf 'game Costa\nturn 1\nplayer Beto\nvoyage Sardina\ncall Habana\nend' > beto.txt
"$CLUB" play 0.game crowded.game ana.txt beto.txt > /dev/null
for player in Ana Beto; do "$CLUB" report crowded.game $player; done | grep called | sed 's/, leaving.*//' | sort > waits.txt
diff - waits.txt <<END
    Day 1: called at Habana, no wait
    Day 2: called at Habana, waited 1 day
    Day 3: called at Habana, waited 2 days
END
