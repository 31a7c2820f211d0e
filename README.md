# Turns Carried by Hand

This program runs a coastal trading game for a club that plays one turn a week, and passes its files around on a memory stick. Each player writes orders for their boats. One person, the keeper, plays the turn and hands out the reports. News travels only aboard boats, so a report tells a player only what has reached their home port.

The rules are in a library that C can call. `club` is a small C program that uses it to keep the files and draw the map.

- A keeper needs [Try it](#try-it) and [Keeping a game](#keeping-a-game).
- A player needs [The rules](#the-rules), [Writing orders](#writing-orders) and [Reading a report](#reading-a-report).
- A programmer needs [Calling it from C](#calling-it-from-c) and the sections after it.

[NOTES.md](NOTES.md) has the finer rules.

## Try it
These commands build `club`, and play the first week of the sample game, Norte. The first command takes several minutes, because it proves and tests the library before it builds it.

    stet release turns.stet --lib c -o out
    cc -O2 -iquote out hosts/c/*.c out/libturns.a -pthread -o out/club

    out/club new examples/norte/setup.txt out/week0.game
    out/club check out/week0.game examples/norte/ana-1.txt examples/norte/beto-1.txt
    out/club play out/week0.game out/week1.game examples/norte/ana-1.txt examples/norte/beto-1.txt
    out/club report out/week1.game Ana

That prints [Ana's report](examples/norte/report-ana-1.txt), which begins:

    Norte: report for Ana on the evening of day 7. The next turn is 2.
    Your orders for turn 1: revision 1 was accepted.

    THE COAST  (@ is home, and ? marks where a boat was last heard of)
        0  Habana      @ ~ Gaviota?
        1              | ~
        2  Matanzas    O ~ Paloma? Sardina?

## Keeping a game
Write a setup file like [Norte's](examples/norte/setup.txt), and start the game with `club new`. Don't show the players the setup or the saved games, since those hold every secret.

    game Norte
    seed 1492               # For the draws and the towns' changes. Pick 18 digits at random.
    goods sugar coffee
    port Habana league 0 berths 2
      # Sugar costs 6 in a full warehouse and 16 in an empty one. The town uses 0 to 6 crates a day.
      stall sugar stock 10 room 80 price 6 16 change -6 0
    player Ana home Habana
      boat Paloma hold 20 coins 200
    end

**If you begin a game again, give it a new name.** Only the name tells one game's files from another's. Under the same name, orders from the abandoned game are accepted, and may replace a player's new ones.

Each week:

1. Collect the players' order files. Their order doesn't matter, and nor do second copies.
2. Run `club check` on the latest save and the files. It says which files would count and who is missing. It exits with 1 if a file is refused or set aside, so that you can ask for a correction.
3. Run `club play`, with a new name for the next save. It plays the turn even if files are refused or players are missing.
4. Run `club report` for each player, and give them only their own.

`play` never writes over a file. So until the reports go out, you can play a week again for a stick that turns up late.

**Don't throw away a save because an older club calls it damaged.** This program loads the saves of every earlier one, but an earlier one may say "this saved game is damaged" of a good, newer save. Try the newest club first. This one says "this game was saved by a newer program" when it meets such a save.

## The rules
Ports lie along one coast, and each boat carries its own cargo and coins. Everyone knows the chart from the start. It has all the names, each port's league and berths, each player's home, and each boat's owner and the size of its hold.

A turn is seven days, and each day goes like this:

1. **Orders.** A boat that's home with no calls left takes the `voyage` that's waiting for it, or else its `standing` orders. With neither, it stays home. Orders never reach a boat that's away, or one that's only passing its home.
2. **Sailing.** A boat goes one league toward its next call, or toward home after its last. Boats that cross exchange news.
3. **Berths.** A boat that was already at its next call spends the day at a berth. If there are too few, those that have waited longest get them, a draw settles ties, and the rest wait.
4. **Cargo.** The berthed boats take turns, a crate at a time. Each does the first of its call's trades that it still can. The price moves with every crate, and is higher the emptier the warehouse is. What can't be traded that day is skipped.
5. **Towns.** Each town makes or uses up some of its stock.
6. **News.** Each boat notes its place, cargo and coins, and the market if it lies at a port. Boats in the same place, even rivals, tell all their news to each other and to the players whose home it is. Everyone keeps the newest news of each port and boat, with the date on which it was seen.

If you miss a turn, your earlier orders stand.

## Writing orders
An order file looks like this:

    game Norte
    turn 1
    player Ana
    revision 2              # Optional. A file without it is revision 1.

    voyage Paloma           # Sailed once.
      call Habana
        buy 15 tobacco at 14      # Up to 15 crates, for at most 14 each.
      call Caibarién
        sell all tobacco at 18    # For at least 18 each.

    standing Gaviota        # Sailed whenever no voyage is waiting.
      call Matanzas
    end

A `voyage` or `standing` replaces the one that's waiting at home for that boat, and one with no calls cancels it. What a file doesn't mention stays as it was.

Order files and setups are UTF-8 text. A name is one word, `#` starts a comment, indents don't matter, and the last line is `end`. Crates, coins, prices and leagues go up to 1,000,000.

### Correcting a file
Hand in the whole file again with a higher `revision`, before the turn is played. Only your highest revision counts, so repeat the orders that you want to keep. To withdraw them all, hand in a higher revision with no orders.

Always raise the number. If files with different orders share your highest revision, they are all set aside, and you miss the turn. If your correction is refused, the revision before it still counts.

### When a file is refused
A file is refused whole, and the keeper is told which line is at fault, if:

- it's for another game or turn, or stops before its `end`.
- a line doesn't fit the forms above, as with an unknown name, a number out of range or a rival's boat.
- it has a wiped stretch, or a stray line break or control character inside a line, even in a comment.

**Damage that leaves good orders isn't caught.** A changed digit, a lost line or a stretch that was wiped to spaces is obeyed as it reads.

## Reading a report
The second line is your receipt. It says which revision was accepted for the turn just played, or which was set aside, or that no file was accepted. Then come the map, and the latest news of each market and boat, with its age. The report ends with your captains' accounts, and the orders that are waiting at home.

    Paloma, hold of 5 crates
      Paloma is due home on day 8, free for orders in turn 2
      Day 5: called at Matanzas, waited 2 days, leaving 88 coins, 3 sugar
        buy 5 sugar at 5: bought 3 for 12, too dear at 6
      Calls left as of day 5:
        Habana: sell all sugar at 18

**Accounts.** A boat makes an entry when it takes its orders, and for each call. A trade that falls short, or is for `all`, says why it stopped. The entry for taking orders is home at once. Your boats pass each other the rest whenever they exchange news, and hand them in when they spend a night at home. Rivals never carry them, so news of a boat may be newer than its account.

An entry is only in the report of the turn in which it comes home, so keep your reports. The calls left are those after the newest entry that has ever come home.

**Due days.** A boat is due on the evening when it will lie at home with no calls left. The count is a day for each league and each call of the voyage or round that it's on. A wait for a berth is added only once its entry is home, so a boat may be later than its day, but never earlier. If that day has come and the boat is still away, the report calls it overdue, names the day that it missed, and gives tomorrow as its soonest.

## Calling it from C
out/turns.h describes each type, and [hosts/c/club.c](hosts/c/club.c) uses every call. The library reads no files and no clock.

| Call | What it gives |
|-|-|
| `turns_Game_new(setup)` | A game, or the mistake in the setup |
| `turns_Game_check(&game, files)` | A verdict on each order file: accepted, replaced, conflicting or refused |
| `turns_Game_play(&game, files)` | The same verdicts, having played the turn |
| `turns_Game_report(&game, player)` | That player's report, as data |
| `turns_Game_find_player(&game, name)` | The number of the player with that name |
| `turns_Game_save(&game)`, `turns_Game_load(bytes)` | The game as bytes with a checksum, and back. A save is refused as `not_a_game`, `damaged` or `newer` |
| `turns_Game_chart(&game)`, `turns_Game_turn(&game)` | The chart, and the next turn's number |
| `turns_describe(&mistake)` | A mistake in English. It's also data, so a caller can word it in Spanish |

Free each result with its `turns_drop_…` function. Ports, goods, players and boats are numbered by their places in the chart. A turn with 100 players, 400 boats and 40 ports takes about a second and 110 MB.

To change the library, start with [turns.stet](turns.stet), which has these calls, and [src/world.stet](src/world.stet), which plays a day. Check your work with `stet prove --thorough`, and then `stet test --thorough --scripts`. If a release stops with `unrecorded-schemas`, run `stet accept turns.stet`, and commit saved/.

## What's proved
The compiler proves these for every call that returns. The exact rules for a day are in [src/claims/](src/claims/).

- **Files.** The same files in any order, or with second copies, leave exactly the same game. Reading an order file never panics, and it can give orders only to the boats of the player that it names.
- **Verdicts and receipts.** A player's highest readable revision is accepted, unless different orders share it. The accepted file's orders are left for the boats, no other file is obeyed, and the receipt says truly what happened. `check` and `play` give the same verdicts, which depend on no news.
- **Sailing.** A boat follows its own orders. Rivals can keep it waiting and trade against it, but can't send it anywhere.
- **Berths.** As many boats get in as there are berths for, and none gets in ahead of one that has waited longer.
- **Trade.** Trading makes and loses no crate, and goes on until no more can be done. Each crate is dealt at the quoted price, within the boat's order, limit, purse and hold.
- **News.** News travels only aboard boats, and none is held back. Every piece was true on its date, and older news never replaces newer. A day's sailing and trading in one place don't depend on any other place, and the draws don't depend on the play.
- **Reports.** A report has the chart, the date, and the news, receipt, orders, accounts and due days that are at the player's home. It depends on nothing else.
- **Accounts.** A boat makes a true entry for each taking of orders and each call, with the right reason for a trade that falls short. Only its owner's boats carry the entries. Each is reported once, in the turn when it comes home, and none is skipped.
- **Due days.** A boat is never home before its due day, and is home on just that day if it waits for no berth. It's called overdue just if it's away and that day has come, and then it really has been kept waiting.
- **Saving.** Every game that this program saves loads as the same game. A save is put down to a newer program just if its checksum is right and it can't be read, and is called damaged just if its checksum is wrong or its game is impossible.

The proofs begin with the orders as they were read, and with the game as it was started or taken from an older save. They end with the report that the library returns. They take a file to be from the player that it names, though anyone can type that name. The one on saving assumes that two lookup tables are the same if they have the same entries in the same order.

## What's only tested
- **Reading files.** Tests check that orders and setups are read as their text says, that two files which say the same thing are copies, and that a bad file is refused.
- **Starting a game.** They check that it has the setup's chart, stocks and purses, with each boat at home, due on day 0 and with no days of waiting. A boat's first due day relies on that.
- **Saves.** They check that an older program's save loads as the same game, with the right accounts, receipts and due days, and that those give nothing away. They also check that damage spoils a checksum, that a later form can't be read, and that a save doesn't keep growing.
- **Markets and draws.** They check the prices that a port quotes, that a trade's coins are the sum of its prices, and that a trade of `all` always gives a reason. They also check that the draws are fair and settle ties for a berth, that cargo is shared evenly, and that a call's trades are tried in order.
- **What people see.** They check the order of a report's news, the C program and what it draws, and the commands under "Try it".

Random games are also compared, report by report, with a [plain model of the rules](tests/random/model.tests). Others check that the accounts add up, and that the due days are kept.

## What's checked as it runs
`load` refuses a save that doesn't fit its chart, has news that outran the boats, or has an account that's out of step with its boat's calls. It can't tell whether the rest of a forged save is true. Indexes and sums that aren't proved are checked as they run, and a failed check aborts the caller unless it uses `turns_TRY`.
