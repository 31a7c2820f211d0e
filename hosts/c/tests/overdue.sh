#!/bin/sh
# Tests how the caller words a boat that's late.
set -eu
. "$ROOT/hosts/c/helpers.sh"

cat > setup.txt <<END
game Estrecho
seed 1
goods sugar
port Habana league 0 berths 1
port Matanzas league 2 berths 1
player Ana home Habana
  boat Paloma hold 5 coins 100
player Beto home Habana
  boat Sardina hold 5 coins 100
end
END
"$CLUB" new setup.txt 0.game

# play CALLS plays four turns. In the first, each boat is given that many calls at the one berth.
play() {
  rm -f [1-4].game
  calls=$(yes 'call Matanzas' | head -n "$1")
  order_file Estrecho 1 Ana "voyage Paloma\n$calls" > ana.txt
  order_file Estrecho 1 Beto "voyage Sardina\n$calls" > beto.txt
  "$CLUB" play 0.game 1.game ana.txt beto.txt > /dev/null
  for turn in 2 3 4; do "$CLUB" play $((turn - 1)).game $turn.game > /dev/null; done
}

play 3
expect_due 1.game Ana "Paloma is overdue: she was due on day 7, and can't be home before day 8, in time for orders in turn 2"
expect_due 1.game Beto "Sardina is overdue: she was due on day 7, and can't be home before day 8, in time for orders in turn 2"
expect_due 2.game Ana "Paloma is home now"
expect_due 2.game Beto "Sardina is home now"

# They've kept each other waiting, but home can't know that yet.
play 4
expect_due 1.game Ana "Paloma is due home on day 8, free for orders in turn 2"
expect_due 1.game Beto "Sardina is due home on day 8, free for orders in turn 2"

play 10
expect_due 1.game Ana "Paloma is due home on day 14, free for orders in turn 3"
expect_due 2.game Ana "Paloma is overdue: she was due on day 14, and can't be home before day 15, in time for orders in turn 3"
expect_due 3.game Ana "Paloma is overdue: she was due on day 14, and can't be home before day 22, in time for orders in turn 4"
expect_due 4.game Ana "Paloma is home now"
