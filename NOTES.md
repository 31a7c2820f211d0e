# Notes

## Open questions
None.

## Rules that must always hold
1. The order in which our files arrive never changes the result, and nor does a second copy of one.
2. My report never tells me a fact that no boat has carried to my home port, even about my own boats, apart from the chart and what became of my own order files. It shows no entry of an account that my own boats haven't carried home, and none of a rival's. Nor does a price, a stock, a draw or an overdue boat give away what happened somewhere else.
3. Every piece of news was true on its date, and older news never replaces newer, aboard or at home.
4. If I miss a turn, my boats follow their standing orders once their voyages are done. No file in another player's name can move my boats.
5. A port never berths more boats than it has berths, and no boat that has waited less gets in ahead of mine.
6. Trading never makes or loses a crate, overfills my hold, spends coins that I lack, or breaks my price limit.
7. A file that's cut short before its `end`, has a wiped stretch (a byte of 0x00 or 0xff, or the same byte of 0x80 or more eight times in a row), or has a line that can't be read as an order of mine, is refused whole, and none of it is obeyed. Damage that leaves good orders isn't caught, as when a wipe is to spaces: the file is obeyed as it reads.
8. If my file is accepted, its orders are the ones that wait for my boats, and my report names a revision as accepted just if that file's orders were the ones taken. It never says what became of a rival's.
9. A game that's saved can be loaded, and is the same game.
10. Over my reports, every entry of my boats' accounts that reaches home appears exactly once, with no earlier entry of that boat missing.
11. An account is true and adds up: an entry's coins and cargo are those of the boat's previous entry, changed by just the trades that it lists.
12. My boat never gets home from a voyage or a round before the day on which it was due, and if it waits for no berth, it gets home on just that day. A boat that's called overdue really is late.

## Other rules
- Names match exactly, with their capitals and accents, but an accent may be stored with its letter or after it. No two boats share a name, even in different fleets, and no two ports share a league.
- A line ends with a line feed, with or without carriage returns beside it. Tabs are allowed anywhere, and a comment may be in an older encoding than UTF-8.
- Two files are copies if they differ only in their comments, or in which `voyage` or `standing` comes first.
- A trade of exactly 1000000 crates is a trade of `all`. It gives a reason even if all its crates are traded, and two files that differ only in that are copies.
- If a `voyage` or `standing` line is lost or becomes a comment, its calls go to the boat above.
- A call needs a berth and a day even if it has no trades, and even at the boat's home port. A boat that's passing or idle needs no berth.
- A call can name each good once. A trade in a good that the port doesn't deal in is accepted and does nothing, since refusing it would give away news.
- Ports never run out of coins, and buy and sell a given crate at the same price.
- A home only listens to the boats in its port. It passes no news to them, or to another player with the same home port, and it doesn't see even its own market when no boat is there.
- A trade that stops gives the first reason that holds when the day's trading at the port is over, before the town's change, and a price in a reason is that of the next crate. For buying: not dealt in here, hold full, sold out, too dear, too few coins. For selling: not dealt in here, none left aboard, warehouse full, too cheap.
- A boat that lies at its home port is counted from the report's own day, and is never overdue. It's due on that day just if it has no calls left, and is then drawn as "home now". Neither orders that are waiting nor a sighting of a boat elsewhere move its due day.
- A report has no receipt in a new game, or in one that was saved before there were receipts, until a turn is played.
- A game that was saved before boats kept accounts plays on, with accounts that begin empty. A boat that has been away since then has no due day, and so is never overdue, until one of its entries comes home, except while it lies at home. Any other older save has all its due days at once.
- The map has a row for each league, but more than three in a row with no port or sighting share one, marked `:`.
- The club is trusted. Order files have no signature, so whoever carries the stick can read one, or write one in a rival's name. Whoever holds the saved game can make anyone's report, or edit it and mend its checksum.
- A seed may be small, though a player who knows the rest of the setup can then find it from a report, and foresee every draw.
- The club decides when a game ends. There is no last turn, and no score but the boats' coins.
- A save doesn't keep growing while the boats keep coming home.
- A save that someone edited so that it can't be read is put down to a newer program, if they mended its checksum.
