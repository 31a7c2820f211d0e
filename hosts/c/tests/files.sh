#!/bin/sh
# Tests how the caller keeps files.
set -eu
. "$ROOT/hosts/c/helpers.sh"
cp "$ROOT"/examples/norte/*.txt .

expect_club 0 "" new setup.txt 0.game
expect_club 0 "ana-1.txt: accepted for Ana
beto-1.txt: accepted for Beto
Caridad is missing, so earlier orders stand
Turn 1 is played." play 0.game 1.game ana-1.txt beto-1.txt

# Another order of arrival, with a copy made on Windows, saves the very same bytes.
awk '{ printf "%s\r\n", $0 }' ana-1.txt > copy.txt
"$CLUB" play 0.game shuffled.game beto-1.txt copy.txt ana-1.txt > /dev/null
cmp 1.game shuffled.game

sed 's/buy 15/buy 16/' ana-1.txt > ana-other.txt
sed '/^player/a\
revision 2' beto-1.txt > beto-again.txt
head -n 6 ana-1.txt > half.txt
expect_club 1 "ana-1.txt: set aside, as Ana has other orders with this revision
ana-other.txt: set aside, as Ana has other orders with this revision
beto-1.txt: replaced by a higher revision
beto-again.txt: accepted for Beto
half.txt: refused, line 7: the file stops before its \`end\`
Ana is missing, so earlier orders stand
Caridad is missing, so earlier orders stand" \
  check 0.game ana-1.txt ana-other.txt beto-1.txt beto-again.txt half.txt

# No save is written over, and none is made from a bad file.
expect_club 1 "club: 1.game: File exists" play 0.game 1.game
cmp 1.game shuffled.game
head -c 500 1.game > cut.game
expect_club 1 "club: cut.game: this saved game is damaged" play cut.game 2.game
expect_club 1 "club: setup.txt: this isn't a saved game" play setup.txt 2.game
expect_club 1 "club: lost.txt: No such file or directory" play 1.game 2.game lost.txt
expect_club 1 "ana-1.txt: refused, line 2: expected \`seed NUMBER\`" new ana-1.txt 2.game
[ ! -e 2.game ]

# A later program's save isn't called damaged.
cp "$ROOT/tests/saves/version-23.game" newer.game
expect_club 1 "club: newer.game: this game was saved by a newer program" report newer.game Ana
expect_club 1 "club: newer.game: this game was saved by a newer program" play newer.game 2.game
[ ! -e 2.game ]

# Damage is still damage, whichever program wrote the save.
for game in 1.game newer.game; do
  head -c $(($(wc -c < $game) - 1)) $game > cut.game
  expect_club 1 "club: cut.game: this saved game is damaged" report cut.game Ana
  LC_ALL=C sed 's/Gibara/Fibara/' $game > changed.game
  expect_club 1 "club: changed.game: this saved game is damaged" report changed.game Ana
done
expect_club 1 "club: ana-1.txt: this isn't a saved game" report ana-1.txt Ana

expect_club 1 "club: Eva: no player has this name" report 1.game Eva

# A player is found whether her accent is stored with its letter or after it.
sed 's/player Ana/player Inés/' setup.txt > accent.txt
"$CLUB" new accent.txt accent.game
"$CLUB" report accent.game Inés > ines.txt
expect_club 0 "$(cat ines.txt)" report accent.game "$(printf 'Ine\314\201s')"

# With too few arguments, the usage goes to standard error.
for arguments in "" "report 0.game"; do
  status=0
  "$CLUB" $arguments > printed.txt 2> errors.txt || status=$?
  [ $status = 2 ]
  [ ! -s printed.txt ]
  grep -q '^usage: club new SETUP GAME' errors.txt
done
