#!/bin/sh
# Tests how the caller words what became of a player's orders.
set -eu
. "$ROOT/hosts/c/helpers.sh"
cp "$ROOT"/examples/norte/*.txt .

"$CLUB" new setup.txt 0.game
for player in Ana Beto Caridad; do expect_receipt 0.game $player ""; done

sed '/^player/a\
revision 2' ana-1.txt > corrected.txt
sed 's/Caibarién/Caibarien/' corrected.txt > misspelled.txt
"$CLUB" play 0.game misspelled.game ana-1.txt beto-1.txt misspelled.txt > /dev/null
expect_receipt misspelled.game Ana "Your orders for turn 1: revision 1 was accepted."
expect_receipt misspelled.game Beto "Your orders for turn 1: revision 1 was accepted."
expect_receipt misspelled.game Caridad "Your orders for turn 1: no file was accepted, so earlier orders stand."

"$CLUB" play 0.game corrected.game ana-1.txt beto-1.txt corrected.txt > /dev/null
expect_receipt corrected.game Ana "Your orders for turn 1: revision 2 was accepted."
for player in Beto Caridad; do
  "$CLUB" report misspelled.game $player > before.txt
  "$CLUB" report corrected.game $player | diff before.txt -
done

"$CLUB" play corrected.game 2.game > /dev/null
expect_receipt 2.game Ana "Your orders for turn 2: no file was accepted, so earlier orders stand."

# An editor's backup has other orders, with the same revision.
sed 's/at 14/at 12/' ana-1.txt > backup.txt
for files in "ana-1.txt backup.txt" "backup.txt ana-1.txt" "ana-1.txt backup.txt ana-1.txt" \
  "backup.txt backup.txt ana-1.txt"; do
  rm -f 1.game
  "$CLUB" play 0.game 1.game $files > /dev/null
  expect_receipt 1.game Ana \
    "Your orders for turn 1: different orders shared revision 1, so all were set aside, and earlier orders stand."
done

# An older save has no receipts until a turn is played.
older="$ROOT/tests/saves/before-receipts.game"
for player in Ana Beto Caridad; do expect_receipt "$older" $player ""; done
"$CLUB" play "$older" later.game > /dev/null
expect_receipt later.game Ana "Your orders for turn 2: no file was accepted, so earlier orders stand."
