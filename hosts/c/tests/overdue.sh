#!/bin/sh
# Tests how the caller words a boat that's late. It runs in an empty folder, with CLUB set.
set -eu

cat > setup.txt <<END
game Estrecho
seed 1
goods sugar
port Habana league 0 berths 1
port Matanzas league 2 berths 1
player Ana home Habana
  boat Paloma hold 5 coins 100
player Beto home Habana
  boat Sardina hold 5 coins 100
end
END
"$CLUB" new setup.txt 0.game

# voyage PLAYER BOAT CALLS
voyage() {
  printf 'game Estrecho\nturn 1\nplayer %s\nvoyage %s\n' "$1" "$2"
  yes 'call Matanzas' | head -n "$3"
  echo end
}

# play CALLS plays four turns. In the first, each boat is given that many calls at the one berth.
play() {
  rm -f [1-4].game
  voyage Ana Paloma "$1" > ana.txt
  voyage Beto Sardina "$1" > beto.txt
  "$CLUB" play 0.game 1.game ana.txt beto.txt > /dev/null
  for turn in 2 3 4; do "$CLUB" play $((turn - 1)).game $turn.game > /dev/null; done
}

# expect GAME PLAYER LINE
expect() {
  "$CLUB" report "$1" "$2" | grep '^    [^ ]* is ' > drawn.txt
  echo "    $3" | diff - drawn.txt
}

play 3
expect 1.game Ana "Paloma is overdue: she was due on day 7, and can't be home before day 8, in time for orders in turn 2"
expect 1.game Beto "Sardina is overdue: she was due on day 7, and can't be home before day 8, in time for orders in turn 2"
expect 2.game Ana "Paloma is home now"
expect 2.game Beto "Sardina is home now"

# They've kept each other waiting, but home can't know that yet.
play 4
expect 1.game Ana "Paloma is due home on day 8, free for orders in turn 2"
expect 1.game Beto "Sardina is due home on day 8, free for orders in turn 2"

play 10
expect 1.game Ana "Paloma is due home on day 14, free for orders in turn 3"
expect 2.game Ana "Paloma is overdue: she was due on day 14, and can't be home before day 15, in time for orders in turn 3"
expect 3.game Ana "Paloma is overdue: she was due on day 14, and can't be home before day 22, in time for orders in turn 4"
expect 4.game Ana "Paloma is home now"
