# Turns Carried by Hand

A library, called from C, that resolves the turns of a coastal trading game played by memory stick. It takes everyone's order files, settles competition for berths and cargo, and tells each player only the news that boats have brought to their home port. `club` is a small C caller that keeps the files and draws the map.

## Try it

    stet release turns.stet --lib c -o out
    cc -O2 -iquote out hosts/c/*.c out/libturns.a -pthread -o out/club

    out/club new examples/norte/setup.txt out/week0.game
    out/club check out/week0.game examples/norte/ana-1.txt examples/norte/beto-1.txt
    out/club play out/week0.game out/week1.game examples/norte/ana-1.txt examples/norte/beto-1.txt
    out/club report out/week1.game Ana

That prints [Ana's report](examples/norte/report-ana-1.txt), which begins:

    Norte: report for Ana on the evening of day 7. The next turn is 2.
    Your orders for turn 1: revision 1 was accepted.

    THE COAST  (@ is home, and ? marks where a boat was last heard of)
        0  Habana      @ ~ Gaviota?
        1              | ~
        2  Matanzas    O ~ Paloma? Sardina?

One person keeps the setup and the saved games, and hands out the reports. `play` never writes over a file, so until the reports go out, a week can be played again for a stick that turns up late. `check` exits with 1 if a file is refused or in conflict.

**Don't throw away a save because an older club calls it damaged.** This program loads every earlier one's saves, but they can't read its own, and those from before reports had receipts say "this saved game is damaged" of a good one. Try it with the newest club first. This one says "this game was saved by a newer program" if a save's checksum is right, but it can't read its form.

## The game
Ports lie along one coast, and each boat carries its own cargo and coins. A turn is seven days. In each:

1. **Orders.** A boat that's home with no calls left takes the `voyage` that's waiting for it, or else its `standing` orders. With neither, it stays home.
2. **Sailing.** A boat goes one league toward its next call, or toward home after its last. Boats that cross exchange news.
3. **Berths.** A boat that was already at its next call spends the day at a berth. If there are too few, those that have waited longest get them, a draw settles ties, and the rest wait.
4. **Cargo.** The berthed boats take turns, a crate at a time. Each does the first of its call's trades that it still can. The price moves with every crate, and is higher the emptier the warehouse is. What can't be traded that day is skipped.
5. **Towns** make or use up some of their stock.
6. **News.** Each boat notes its place, cargo and coins, and the market if it lies at a port. Boats in the same place share their logbooks, and tell them to the players whose home it is. Everyone keeps the newest news of each port and boat, with the date on which it was seen.

### Your receipt
A report's second line says what became of the player's own orders for the turn just played, in one of three ways:

    Your orders for turn 1: revision 1 was accepted.
    Your orders for turn 1: different orders shared revision 1, so all were set aside, and earlier orders stand.
    Your orders for turn 1: no file was accepted, so earlier orders stand.

A file without a revision is revision 1. A refused file counts as never handed in, so if your correction was refused, the line names the revision before it. A new game has no such line, and nor does one from before receipts until a turn is played.

### The captains' accounts
A boat makes an entry when it takes its orders, and for each call. Boats of one owner pass each other their entries whenever they exchange news, and hand them in when they spend a night at home. An entry for taking orders is home at once. Rivals never carry entries, so news of a boat may be newer than its account.

For each of the player's boats, a report has the entries that first came home in that turn, and the calls that the boat had left after the newest one ever to come:

    Paloma, hold of 5 crates
      Paloma is due home on day 8, free for orders in turn 2
      Day 5: called at Matanzas, waited 2 days, leaving 88 coins, 3 sugar
        buy 5 sugar at 5: bought 3 for 12, too dear at 6
      Calls left as of day 5:
        Habana: sell all sugar at 18

A trade that falls short, or is for `all`, gives the first reason that holds once the day's trading at the port is over, before the town's change. A price in a reason is that of the next crate.

- **Buying:** not dealt in here, hold full, sold out, too dear, too few coins.
- **Selling:** not dealt in here, none left aboard, warehouse full, too cheap.

An entry is in one turn's report only, so keep your reports. A game that was saved before there were accounts plays on, with accounts that begin empty.

### Due home
A report gives the day on which each of the player's boats is due home: the evening on which it lies at its home port with no calls left. It also gives the turn in which the next morning falls. The count is a day for each league and each call of the voyage or round that the boat is on. Orders that are waiting add nothing.

It uses only what has reached home, so a boat may be later than its day, but never earlier.

- A boat that's away is counted from its newest entry to have come home. So a wait for a berth counts once its entry is home, and not before. A sighting of the boat elsewhere changes nothing.
- A boat is overdue if it's away, and the day so counted is the report's own or earlier. The report gives the day that she missed, and she's due tomorrow: "Paloma is overdue: she was due on day 7, and can't be home before day 8, in time for orders in turn 2". A boat that lies at home, or has no due day, is never overdue.
- A boat that lies at home is counted from the report's day. With no calls left, it's due on that day, and is drawn as "home now".
- A boat that has been away since before its game kept accounts has no due day until one of its entries comes home, except while it lies at home. Any other older save has them all at once.

## Files
Files are UTF-8 text. A name is one word, `#` starts a comment, indents don't matter, and the last line is `end`. Crates, coins, prices and leagues go up to 1,000,000.

A file is refused whole, with its line, if it stops before its `end` or has a line that doesn't fit the forms below, such as an unknown word or name, a number out of range or a rival's boat. So is an order file for another game or turn, and any file with a wiped stretch, a stray line break or another control character inside a line, even in a comment. A wiped stretch is known by a byte of 0x00 or 0xff, or by the same byte of 0x80 or more eight times in a row. **A wipe to spaces or other plain characters can pass,** and so can a shorter run.

Players type these files, so they have no checksum, and **damage that leaves good orders isn't caught.** A changed digit, a lost line or a line that has become a comment is obeyed as it reads. Of the 2,536 one-bit changes to [ana-1.txt](examples/norte/ana-1.txt), 34 are accepted as different orders, and 22 of those change more than the accounts in that turn.

An order file:

    game Norte
    turn 1
    player Ana
    revision 2              # Optional. To correct a file, hand in a higher revision.

    voyage Paloma           # Sailed once.
      call Habana
        buy 15 tobacco at 14      # Up to 15 crates, for at most 14 each.
      call Caibarién
        sell all tobacco at 18    # For at least 18 each.

    standing Gaviota        # Sailed whenever no voyage is waiting.
      call Matanzas
    end

A `voyage` or `standing` replaces the one that's waiting at home for that boat, and one with no calls cancels it. What a file doesn't mention stays as it was.

A [setup file](examples/norte/setup.txt):

    game Norte
    seed 1492               # For the draws and the towns' changes. Pick 18 digits at random.
    goods sugar coffee
    port Habana league 0 berths 2
      # Sugar costs 6 in a full warehouse and 16 in an empty one. The town uses 0 to 6 crates a day.
      stall sugar stock 10 room 80 price 6 16 change -6 0
    player Ana home Habana
      boat Paloma hold 20 coins 200
    end

## Calling it from C
out/turns.h describes each type, and [hosts/c/club.c](hosts/c/club.c) uses every call. The library reads no files and no clock.

| Call | What it gives |
|-|-|
| `turns_Game_new(setup)` | A game, or the mistake in the setup |
| `turns_Game_check(&game, files)` | A verdict on each order file: accepted, replaced, conflicting or refused |
| `turns_Game_play(&game, files)` | The same verdicts, having played the turn |
| `turns_Game_report(&game, player)` | The chart, what became of that player's orders (`receipt`), the dated news at their home, their waiting orders, and their boats' accounts and due days (`homecomings`, with `missed` for a boat that's overdue) |
| `turns_Game_find_player(&game, name)` | The number of the player with that name |
| `turns_Game_save(&game)`, `turns_Game_load(bytes)` | The game as bytes with a checksum, and back. A save is refused as `not_a_game`, `damaged` or `newer` |
| `turns_Game_chart(&game)`, `turns_Game_turn(&game)` | What everyone knows (the names, leagues, homes, berths and sizes of holds), and the next turn's number |
| `turns_describe(&mistake)` | A mistake in English. It's also data, so a caller can word it in Spanish |

Free each result with its `turns_drop_…` function. Ports, goods, players and boats are numbered by their places in the chart.

## What's proved
These hold for every call that returns. A turn is proved to leave the accepted orders at home, write the receipts, clear the entries that the last reports gave, play seven days by these rules, and do nothing else. The exact rules for a day are in [src/claims/](src/claims/).

- **Arrival order.** Playing the same files in any order, or with second copies, leaves exactly the same game.
- **Verdicts.** `check` and `play` give the same verdicts, and none depends on any news. Of a player's readable files, the highest revision is accepted, unless different orders share it. A player's waiting orders change just as their accepted file says, or not at all if they have none. So nothing of a refused file is obeyed.
- **Receipts.** After a turn, every player's report has one. It names a revision as accepted just if that file's orders were the ones taken, and as set aside just if it was their highest and different orders shared it. Otherwise none of their files could be read. No refused file or rival's file changes it, and a new game has none.
- **Sailing.** Each morning, a boat that's free at home takes its waiting voyage, or else its standing orders. It then sails a league toward its next call or its home, or waits for a berth, or makes the call. Other players can keep it waiting and trade against it, but can't send it anywhere.
- **Berths.** Of the boats that are at a port for a call, as many get in as there are berths, and none gets in ahead of one that has waited longer. A wait grows by one each day, and ends at the berth.
- **Trade.** A boat's cargo and coins change only at a berth, by no more crates than its call orders, and never for worse than its limits. It goes on until no more can be done. Each deal of a crate is at the quoted price and within the boat's purse. No boat ever carries more than the chart says that it can. A port's stock changes only by the crates that boats take or leave, and then by its town's draw, as far as the warehouse allows.
- **Reports.** A report has all the news that's at the player's home, their own receipt and waiting orders, what has come home of their own boats' accounts, those boats' due days and missed days, the chart and the date. It depends on nothing else. Those orders change during a turn only when their boat is at home to take them.
- **News travels only aboard.** Each day, a boat learns only what it sees that evening, or hears word for word from a boat that it crosses or lies with. A home learns only what's in the logbook of a boat that lies in its port. None of that is held back, and nobody knows anything sooner than a boat could have brought it.
- **Facts carry no other news.** What a day does to a place's market and boats depends only on them, the orders waiting there and the day's draws. The draws don't depend on anything that was played.
- **News is true.** From a new game on, every piece of news is just what could be seen on the evening of its date.
- **Freshness.** No turn leaves a boat or a home with older news on any subject than it had.
- **Accounts are true.** A boat makes an entry for each taking of orders and each call, and for nothing else. It has the right day, calls, port, wait, coins and cargo. A boat's coins and cargo change by just the trades that its entries list. A trade that falls short gives the first reason that holds when the port's trading is over, with the quoted price, and one that does its number of crates gives none.
- **Accounts travel only in their fleet.** A boat carries just the entries that it made, or that its owner's boats passed it when they met. Entries come home, oldest first, when one of those boats lies there with them, or when their own boat takes orders there. A boat that's home leaves none of its entries away. No report has a rival's account.
- **Each entry is reported once.** An entry is in the report of the turn in which it comes home, and in no other. No earlier entry of that boat is skipped. The calls left in a report are just those that the boat had left after its newest entry to have come home.
- **Due days are kept.** From when a boat takes a voyage or a round until it's home, every report gives it a due day, and the turn of the next morning. The boat never gets home before that day, and if it waits for no berth, it gets home on just that day. The day is the report's own just if the boat is home with no calls left.
- **Due days give nothing away.** The day is counted when the boat takes its orders, and is put back by just the waits in the entries that come home. A report gives that day, or tomorrow if that's later, or counts from today if the boat lies at home.
- **Overdue boats.** A report gives a missed day just if the boat is away and the day so counted has come, and it's that day. Such a boat really is late: it has been kept waiting for a berth, and but for the waits that home hasn't heard of, it would have been home on just that day.
- **Saving.** Every game that this program saves can be loaded, and is then the same game, so all of the above holds from week to week. A save is put down to a newer program just if its checksum is right and it can't be read. It's called damaged just if its checksum is wrong, or it holds an impossible game.
- **Order files.** Reading one never panics, and it can only give orders to the boats of the player that it names.

The proofs begin with the orders as they were read, and with the game as it was started or taken from an older program's save. They end with the `Report` that the library returns. They take a file to be from the player that it names, and anyone can type that name. The one on saving assumes that two lookup tables (`Map`) are the same if they have the same entries in the same order.

## What's only tested
- **Reading files:** that the orders and the setup are what their text says, that two files which say the same thing count as copies, and that a file is refused if it's cut short or wiped, is for another game or turn, or has a line that doesn't fit. Damage that leaves good orders isn't caught at all (see Files).
- **Starting a game** with the setup's chart, stocks and purses, and each boat at home, with no days of waiting. A boat's first due day relies on that.
- **Saves from older programs:** that they load as the same game, that one from before accounts opens with empty ones, that one from before receipts has none, and the due day and missed day of a voyage that was under way in one, including that they give nothing away.
- **The prices that a port quotes,** and that the coins for a trade are the sum of its crates' prices.
- **Accounts:** that a trade of `all` has a reason even after a million crates, and the size of a save.
- **Due days:** that a new game's boats are due on day 0.
- **Who goes first:** that the draw settles ties for a berth, that the draws are fair, that cargo is shared evenly, and that a call's trades are tried in their order.
- **The order of a report's lists,** that damage to a save spoils its checksum, that a later version, field or case can't be read, and the C caller, including what it draws.
- **Building:** [test/try-it.sh](test/try-it.sh) runs the commands under "Try it" in a fresh copy. If it stops with `unrecorded-schemas`, run `stet accept turns.stet`, and commit saved/.

Random games are also compared, verdict by verdict and report by report, with a plain model of the rules, and saved and loaded between turns. They have revisions, copies, conflicts and spoiled files, ports and routes in any order, goods that a port lacks, and trades of `all`. Other random games check, from the reports alone, that each account adds up, with no entry repeated, missing or home too soon. Others check each due day and missed day against the day on which the model's boat gets home.

## What's checked at run time
`load` refuses a save that doesn't fit its chart, has news that outran the boats, or has an account that's out of step with its boat's calls. It can't tell whether a forged save's news, entries and due days are true, or its names and numbers are ones that a game could have. Indexes and sums that aren't proved are checked as they run, and a failed check aborts the caller unless it uses `turns_TRY`.

A turn with 100 players, 400 boats and 40 ports takes about a second and 110 MB.
