# Turns Carried by Hand

A library, called from C, that resolves the turns of a coastal trading game played by memory stick. It takes everyone's order files, settles competition for berths and cargo, and tells each player only the news that boats have brought to their home port. `club` is a small C caller that keeps the files and draws the map.

## Try it

    stet release turns.stet --lib c -o out
    cc -O2 -iquote out hosts/c/*.c out/libturns.a -pthread -o out/club

    out/club new examples/norte/setup.txt out/week0.game
    out/club check out/week0.game examples/norte/ana-1.txt examples/norte/beto-1.txt
    out/club play out/week0.game out/week1.game examples/norte/ana-1.txt examples/norte/beto-1.txt
    out/club report out/week1.game Ana

That prints [Ana's report](examples/norte/report-ana-1.txt), which begins:

    Norte: report for Ana on the evening of day 7. The next turn is 2.

    THE COAST  (@ is home, and ? marks where a boat was last heard of)
        0  Habana      @ ~ Gaviota?
        1              | ~
        2  Matanzas    O ~ Paloma? Sardina?

One person keeps the setup and the saved games, and hands out the reports. `play` never writes over a file, so until the reports go out, a week can be played again for a stick that turns up late. `check` exits with 1 if a file is refused or in conflict.

## The game
Ports lie along one coast, and each boat carries its own cargo and coins. A turn is seven days. In each:

1. **Orders.** A boat that's home with no calls left takes the `voyage` that's waiting for it, or else its `standing` orders. With neither, it stays home.
2. **Sailing.** A boat goes one league toward its next call, or toward home after its last. Boats that cross exchange news.
3. **Berths.** A boat that was already at its next call spends the day at a berth. If there are too few, those that have waited longest get them, a draw settles ties, and the rest wait.
4. **Cargo.** The berthed boats take turns, a crate at a time. Each does the first of its call's trades that it still can. The price moves with every crate, and is higher the emptier the warehouse is. What can't be traded that day is skipped.
5. **Towns** make or use up some of their stock.
6. **News.** Each boat notes its place, cargo and coins, and the market if it lies at a port. Boats in the same place share their logbooks, and tell them to the players whose home it is. Everyone keeps the newest news of each port and boat, with the date on which it was seen.

## Files
Files are UTF-8 text. A name is one word, `#` starts a comment, indents don't matter, and the last line is `end`. Crates, coins, prices and leagues go up to 1,000,000.

A file is refused whole, with its line, if it stops before its `end` or has a line that doesn't fit the forms below, such as an unknown word or name, a number out of range or a rival's boat. So is an order file for another game or turn. Players type these files, so they have no checksum, and **damage that leaves good orders isn't caught.** A changed digit, a lost line or a line that has become a comment is obeyed as it reads. Of the 2,536 one-bit changes to [ana-1.txt](examples/norte/ana-1.txt), 39 are accepted as different orders, and 27 of those change the game in that turn.

An order file:

    game Norte
    turn 1
    player Ana
    revision 2              # Optional. To correct a file, hand in a higher revision.

    voyage Paloma           # Sailed once.
      call Habana
        buy 15 tobacco at 14      # Up to 15 crates, for at most 14 each.
      call Caibarién
        sell all tobacco at 18    # For at least 18 each.

    standing Gaviota        # Sailed whenever no voyage is waiting.
      call Matanzas
    end

A `voyage` or `standing` replaces the one that's waiting at home for that boat, and one with no calls cancels it. What a file doesn't mention stays as it was.

A [setup file](examples/norte/setup.txt):

    game Norte
    seed 1492               # For the draws and the towns' changes.
    goods sugar coffee
    port Habana league 0 berths 2
      # Sugar costs 6 in a full warehouse and 16 in an empty one. The town uses 0 to 6 crates a day.
      stall sugar stock 10 room 80 price 6 16 change -6 0
    player Ana home Habana
      boat Paloma hold 20 coins 200
    end

## Calling it from C
out/turns.h describes each type, and [hosts/c/club.c](hosts/c/club.c) uses every call. The library reads no files and no clock.

| Call | What it gives |
|-|-|
| `turns_Game_new(setup)` | A game, or the mistake in the setup |
| `turns_Game_check(&game, files)` | A verdict on each order file: accepted, replaced, conflicting or refused |
| `turns_Game_play(&game, files)` | The same verdicts, having played the turn |
| `turns_Game_report(&game, player)` | The chart, the dated news at that player's home, and their waiting orders |
| `turns_Game_save(&game)`, `turns_Game_load(bytes)` | The game as bytes with a checksum, and back |
| `turns_Game_chart(&game)`, `turns_Game_turn(&game)` | The names and places, and the next turn's number |
| `turns_describe(&mistake)` | A mistake in English. It's also data, so a caller can word it in Spanish |

Free each result with its `turns_drop_…` function. Ports, goods, players and boats are numbered by their places in the chart.

## What's proved
- **Arrival order.** Playing the same files in any order, or with second copies, leaves exactly the same game.
- **Secrecy.** A report depends only on the chart, the date, and the news and orders that are at the player's home. Each day, a home learns only what's in the logbook of a boat that lies in its port. From a new game on, no boat or home knows anything sooner than a boat could have brought it.
- **Freshness.** No turn leaves a boat or a home with older news on any subject than it had.
- **Standing orders.** The others' files don't change a missing player's waiting orders. A boat that's free at home takes its waiting voyage, or else its standing orders. That this happens each morning, and that it then sails them, is only tested.
- **Berths.** Of a port's queue, no more boats get in than there are berths, no berth stays empty while one waits, and none gets in ahead of one that has waited longer. Forming the queue and counting the days are only tested.
- **Trade.** Trading at a port makes and loses no crate, and no hold is ever overfull. Each crate changes hands at the quoted price, within the order's price limit and the boat's purse. Stopping at the order's number of crates is only tested.
- **Order files.** Reading one never panics, and it can only give orders to the boats of the player that it names.

## What's only tested
Random games are compared, report by report, with a plain model of the six steps above. That's what checks prices, the even sharing of cargo, that news is true, and that all news which should arrive does. The file formats, the verdicts, saving and loading, and the C caller have example tests. Indexes and sums that aren't proved are checked at run time, and a failed check aborts the caller unless it uses `turns_TRY`.

A turn with 100 players, 400 boats and 40 ports takes about a second and 110 MB.
