#!/bin/sh
# Tests how the caller words the due days. It runs in an empty folder, with CLUB and ROOT set.
set -eu

cat > setup.txt <<END
game Costa
seed 1
goods sugar coffee
port Habana league 0 berths 1
  stall sugar stock 0 room 10 price 10 19 change 0 0
port Matanzas league 2 berths 2
  stall sugar stock 10 room 10 price 3 12 change 0 0
port Gibara league 6 berths 1
  stall coffee stock 2 room 2 price 5 5 change 0 0
player Ana home Habana
  boat Paloma hold 5 coins 100
  boat Gaviota hold 5 coins 10
player Beto home Habana
  boat Sardina hold 5 coins 100
end
END
"$CLUB" new setup.txt 0.game

# play ROUTES plays two turns, with these routes for Ana in the first.
play() {
  rm -f 1.game 2.game
  printf 'game Costa\nturn 1\nplayer Ana\n%b\nend' "$1" > ana.txt
  "$CLUB" play 0.game 1.game ana.txt > /dev/null
  "$CLUB" play 1.game 2.game > /dev/null
}

# expect GAME PLAYER LINES...
expect() {
  "$CLUB" report "$1" "$2" | grep '^    [^ ]* is ' > drawn.txt
  shift 2
  printf '    %s\n' "$@" | diff - drawn.txt
}

expect 0.game Ana "Paloma is home now" "Gaviota is home now"
expect 0.game Beto "Sardina is home now"

play 'voyage Paloma\ncall Gibara'
expect 1.game Ana "Paloma is due home on day 13, free for orders in turn 2" "Gaviota is home now"
expect 2.game Ana "Paloma is home now" "Gaviota is home now"

# Gaviota wins the draw for Habana's berth.
play 'voyage Paloma\ncall Habana\ncall Gibara\nvoyage Gaviota\ncall Habana\ncall Gibara'
expect 1.game Ana "Paloma is due home on day 15, free for orders in turn 3" \
  "Gaviota is due home on day 14, free for orders in turn 3"
expect 2.game Ana "Paloma is due home on day 15, free for orders in turn 3" "Gaviota is home now"

# Both were due on day 14, and the one that waited at Gibara lies at home with a call left. So she
# isn't overdue.
play 'voyage Paloma\ncall Gibara\ncall Habana\nvoyage Gaviota\ncall Gibara\ncall Habana'
"$CLUB" report 2.game Ana > report.txt
[ "$(grep -c 'is home now$' report.txt)" = 1 ]
[ "$(grep -c 'is due home on day 15, free for orders in turn 3$' report.txt)" = 1 ]

expect "$ROOT/tests/saves/before-accounts.game" Ana \
  "Paloma is away, with no due day until an entry comes home" "Gaviota is home now"
