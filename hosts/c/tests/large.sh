#!/bin/sh
# Plays games far larger than a club's.
set -eu
. "$ROOT/hosts/c/helpers.sh"

# 100 players with 4 boats each, on 40 ports with 8 goods, all trading for five turns.
awk 'BEGIN {
  print "game Big\nseed 1\ngoods g0 g1 g2 g3 g4 g5 g6 g7"
  for (port = 0; port < 40; port++) {
    print "port P" port " league " port " berths 3"
    for (good = 0; good < 8; good++) print "stall g" good " stock 500 room 1000 price 1 50 change -40 40"
  }
  for (player = 0; player < 100; player++) {
    print "player J" player " home P" player % 40
    file = "orders-" player
    print "game Big\nturn 1\nplayer J" player > file
    for (boat = 4 * player; boat < 4 * player + 4; boat++) {
      print "boat B" boat " hold 100 coins 5000"
      print "standing B" boat "\ncall P" boat * 7 % 40 "\nbuy all g" boat % 8 " at 30" > file
      print "call P" boat * 11 % 40 "\nsell all g" boat % 8 " at 20" > file
    }
    print "end" > file
    close(file)
  }
  print "end"
}' > setup.txt
"$CLUB" new setup.txt 0.game
[ "$("$CLUB" play 0.game 1.game orders-* | grep -c accepted)" = 100 ]
for turn in 2 3 4 5; do "$CLUB" play $((turn - 1)).game $turn.game > /dev/null; done
"$CLUB" report 5.game J20 > report.txt
[ "$(grep -c 'berths, seen' report.txt)" = 40 ]
[ "$(grep -c 'hold of 100 crates' report.txt)" = 4 ]

# The same 400 boats in one fleet, so that each can carry the accounts of all the others.
awk '!/^player/ || !seen++' setup.txt > fleet.txt
order_file Big 1 J0 "$(cat orders-* | grep -Ev '^(game|turn|player|end)')" > fleet-orders.txt
"$CLUB" new fleet.txt fleet-0.game
"$CLUB" play fleet-0.game fleet-1.game fleet-orders.txt > /dev/null
"$CLUB" report fleet-1.game J0 > report.txt
[ "$(grep -c 'Day 1: took standing orders' report.txt)" = 400 ]
[ "$(grep -Ec 'is (due home on day|home now)' report.txt)" = 400 ]

# The largest numbers that a file can give: a million crates, got for nothing and sold for a million each.
cat > rich.txt <<END
game Rich
seed 9223372036854775807
goods gold
port Mine league 999999 berths 1000000
stall gold stock 1000000 room 1000000 price 0 0 change 1000000 1000000
port Mint league 1000000 berths 1
stall gold stock 0 room 1000000 price 1000000 1000000 change -1000000 -1000000
player Ana home Mint
boat Paloma hold 1000000 coins 1000000
end
END
order_file Rich 1 Ana 'voyage Paloma\ncall Mine\nbuy all gold at 0\ncall Mint\nsell all gold at 1000000' > ana.txt
"$CLUB" new rich.txt rich-0.game
"$CLUB" play rich-0.game rich-1.game ana.txt > /dev/null
"$CLUB" report rich-1.game Ana > report.txt
grep -q 'today, with 1000001000000 coins$' report.txt
grep -q 'sell all gold at 1000000: sold 1000000 for 1000000000000, none left aboard$' report.txt

# A voyage of 100,000 calls, each a million leagues from the last.
sed 's/league 999999/league 0/' rich.txt > far.txt
order_file Rich 1 Ana "voyage Paloma\n$(yes 'call Mine\ncall Mint' | head -n 50000)" > ana.txt
"$CLUB" new far.txt far-0.game
"$CLUB" play far-0.game far-1.game ana.txt > /dev/null
"$CLUB" report far-1.game Ana > report.txt
grep -q 'due home on day 100000100000, free for orders in turn 14285728572$' report.txt
