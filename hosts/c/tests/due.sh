#!/bin/sh
# Tests how the caller words the due days.
set -eu
. "$ROOT/hosts/c/helpers.sh"

"$CLUB" new "$ROOT/tests/costa.txt" 0.game

# play ROUTES plays two turns, with these routes for Ana in the first.
play() {
  rm -f 1.game 2.game
  order_file Costa 1 Ana "$1" > ana.txt
  "$CLUB" play 0.game 1.game ana.txt > /dev/null
  "$CLUB" play 1.game 2.game > /dev/null
}

expect_due 0.game Ana "Paloma is home now" "Gaviota is home now"
expect_due 0.game Beto "Sardina is home now"

play 'voyage Paloma\ncall Gibara'
expect_due 1.game Ana "Paloma is due home on day 13, free for orders in turn 2" "Gaviota is home now"
expect_due 2.game Ana "Paloma is home now" "Gaviota is home now"

# Gaviota wins the draw for Habana's berth.
play 'voyage Paloma\ncall Habana\ncall Gibara\nvoyage Gaviota\ncall Habana\ncall Gibara'
expect_due 1.game Ana "Paloma is due home on day 15, free for orders in turn 3" \
  "Gaviota is due home on day 14, free for orders in turn 3"
expect_due 2.game Ana "Paloma is due home on day 15, free for orders in turn 3" "Gaviota is home now"

# Both were due on day 14, and the one that waited at Gibara lies at home with a call left. So she
# isn't overdue.
play 'voyage Paloma\ncall Gibara\ncall Habana\nvoyage Gaviota\ncall Gibara\ncall Habana'
"$CLUB" report 2.game Ana > report.txt
[ "$(grep -c 'is home now$' report.txt)" = 1 ]
[ "$(grep -c 'is due home on day 15, free for orders in turn 3$' report.txt)" = 1 ]

expect_due "$ROOT/tests/saves/before-accounts.game" Ana \
  "Paloma is away, with no due day until an entry comes home" "Gaviota is home now"
