# Notes

## Open questions
SPEC.md leaves these open. Each says what the library does today.

- **Do orders reach a boat that is away?** No. News travels only aboard boats, so orders wait at home until the boat has finished its voyage.
- **Does a player see their own harbor when no boat is in it?** No. "No boat has carried home" is taken strictly, so even the home port's prices are as the last boat there saw them.
- **Can a rival's boat bring news home?** Yes. Any boat that spends the night at the port tells all that it knows. No captain lies or keeps quiet.
- **What if one player hands in two different files for a turn?** Arrival order mustn't decide, so the higher `revision` counts. If the highest is shared by files that differ, the player counts as missing.
- **Can a file be forged or read on its way?** Yes. Order files are plain text with no signature, and whoever holds the saved game can make anyone's report. The club is trusted.
- **How does a game end?** The club decides. There is no last turn and no score but the boats' coins.

## Rules that must always hold
1. The order in which our files arrive never changes the result, and nor does a second copy of one.
2. My report never tells me a fact that no boat has carried to my home port, even about my own boats.
3. Older news never replaces newer, aboard or at home.
4. If I miss a turn, my boats follow their standing orders. Nobody else's file can change my orders.
5. A port never berths more boats than it has berths, and no boat that has waited less gets in ahead of mine.
6. Trading never makes or loses a crate, overfills my hold, spends coins that I lack, or breaks my price limit.
7. A damaged file is refused whole, and never half obeyed.
