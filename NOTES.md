# Notes

## Open questions
SPEC.md leaves these open. Each says what the library does today.

- **Do orders reach a boat that is away?** No. News travels only aboard boats, so orders wait at home until the boat has finished its voyage.
- **Does a player see their own harbor when no boat is in it?** No. "No boat has carried home" is taken strictly, so even the home port's prices are as the last boat there saw them.
- **Can a rival's boat bring news home?** Yes. Any boat that spends the night at the port tells all that it knows. No captain lies or keeps quiet.
- **What if one player hands in two different files for a turn?** Arrival order mustn't decide, so the higher `revision` counts. If the highest is shared by files that give different orders, the player counts as missing. Comments, and which `voyage` or `standing` comes first, make no difference.
- **What does everyone know from the start?** The chart, which is in every report: all the names, each port's league and berths, each player's home, and each boat's owner and the size of its hold. No boat carries these home. Berths and rivals' holds could be news instead.
- **Does a missing player's boat still sail a voyage from an earlier turn?** Yes. It finishes the calls that it's on, then sails any voyage that's waiting, and only then its standing orders. Missing a turn could cancel the waiting voyage instead.
- **Can a file be forged or read on its way?** Yes. Order files are plain text with no signature, so whoever carries the stick can write one in a rival's name with a higher revision. Whoever holds the saved game can make anyone's report, or edit it and mend its checksum. The club is trusted. A password for each player wouldn't be enough, since the carrier could read that too.
- **Should damage that leaves good orders be caught?** It isn't. If a `voyage` or `standing` line is lost or becomes a comment, its calls go to the boat above. A checksum would need a program to seal each file, and naming the boat in each `call` would change the format.
- **May a seed be small?** Yes, but a player who knows the rest of the setup can try seeds until one gives their own report, and then foresee every draw. The library could refuse a small seed, but can't tell a guessable one.
- **How does a game end?** The club decides. There is no last turn and no score but the boats' coins.

## Rules that must always hold
1. The order in which our files arrive never changes the result, and nor does a second copy of one.
2. My report never tells me a fact that no boat has carried to my home port, even about my own boats, apart from the chart. Nor does a price, a stock or a draw give away what happened somewhere else.
3. Older news never replaces newer, aboard or at home.
4. If I miss a turn, my boats follow their standing orders once their voyages are done. No file in another player's name can move my boats.
5. A port never berths more boats than it has berths, and no boat that has waited less gets in ahead of mine.
6. Trading never makes or loses a crate, overfills my hold, spends coins that I lack, or breaks my price limit.
7. A file that's cut short before its `end`, has a wiped stretch, or has a line that can't be read as an order of mine, is refused whole, and none of it is obeyed. Damage that leaves good orders isn't caught: the file is obeyed as it reads.
8. Every piece of news was true on its date.
9. If my file is accepted, its orders are the ones that wait for my boats.
10. A game that's saved can be loaded, and is the same game.

## Other rules
- Names match exactly, with their capitals and accents, but an accent may be stored with its letter or after it. No two boats share a name, even in different fleets, and no two ports share a league.
- A line ends with a line feed, with or without carriage returns beside it. Tabs are allowed anywhere. A comment may be in an older encoding than UTF-8, but can't hold the byte 0xff, which is what an erased stick gives.
- A refused file takes nothing from a good one. If a correction has a mistake in it, the earlier revision still counts.
- A revision replaces the whole of the earlier file for that turn, and not just the boats that it names.
- A boat that only passes its home port between two calls doesn't pick up new orders.
- A call needs a berth and a day even if it has no trades, and even at the boat's home port. A boat that's passing or idle needs no berth.
- A call can name each good once. A trade in a good that the port doesn't deal in is accepted and does nothing, since refusing it would give away news.
- Ports never run out of coins, and buy and sell a given crate at the same price.
- Rivals' cargo and coins are news like any other. Their orders never are.
- A home only listens. It passes no news to boats, or to another player with the same home port.
