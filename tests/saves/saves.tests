// What each saved game in this folder holds. This program can't write any of them, so never make
// one again with it. Costa is tests/costa.txt, and Norte is examples/norte.

import /turns { Game }

// Costa after one turn, from the program that kept no accounts. Paloma has bought 2 sugar at
// Matanzas, and has still to call at Gibara for coffee. The other boats are idle.
pub const before_accounts: [u8] = embed "before-accounts.game"

// The same, with a longer voyage. Paloma made her call at Gibara on day 7, and has Matanzas, Habana
// and Gibara to go.
pub const before_accounts_long: [u8] = embed "before-accounts-long.game"

// Costa after two turns, from the program that kept no due days. Each boat was given six calls at
// Gibara, which has one berth, and Ana's two called at Habana first.
pub const before_due_days: [u8] = embed "before-due-days.game"

// Norte after a turn with Ana's file and Beto's, from the program that kept no receipts.
const before_receipts: [u8] = embed "before-receipts.game"

// That save with a later version's number, and the checksum to match. No real program wrote it.
const version_23: [u8] = embed "version-23.game"

test "every earlier program's save loads, and a later one's is refused" {
  earlier = [before_accounts, before_accounts_long, before_due_days, before_receipts]
  expect earlier.map(saved => Game.load(saved).turn()) == [2, 2, 3, 2]
  expect Game.load(version_23) fails :newer
}
