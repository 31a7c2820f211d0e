# What the scripts in tests/ share. Each runs in an empty folder, with CLUB set to the built caller
# and ROOT to the project's folder. tests/saves/saves.tests, under ROOT, says what each old save holds.

# order_file GAME TURN PLAYER [LINES] prints an order file. In LINES, \n starts a new line.
order_file() { printf 'game %s\nturn %s\nplayer %s\n%b\nend\n' "$1" "$2" "$3" "${4-}"; }

# expect_club STATUS OUTPUT ARGUMENTS... runs the caller. OUTPUT has its standard error too.
expect_club() {
  wanted="$1: $2"
  shift 2
  status=0
  output=$("$CLUB" "$@" 2>&1) || status=$?
  [ "$status: $output" = "$wanted" ] && return
  printf 'club %s gave\n%s\nand not\n%s\n' "$*" "$status: $output" "$wanted"
  exit 1
}

# expect_in_report GAME PLAYER PART compares its input with what the sed script PART prints of a report.
expect_in_report() {
  "$CLUB" report "$1" "$2" > report.txt
  sed -n "$3" report.txt > drawn.txt
  diff - drawn.txt
}

# expect_receipt GAME PLAYER LINE, where the line is the report's second, and is empty if it's to say nothing
expect_receipt() { echo "$3" | expect_in_report "$1" "$2" '2p; 3,${/Your orders/p;}'; }

# expect_accounts GAME PLAYER, with the wanted lines as its input
expect_accounts() { expect_in_report "$1" "$2" "1,/^CAPTAINS' ACCOUNTS/d; /^\$/,\$d; p"; }

# expect_due GAME PLAYER LINES..., with a line for each of the player's boats
expect_due() {
  (shift 2; printf '    %s\n' "$@") | expect_in_report "$1" "$2" '/^    [^ ]* is /p'
}
