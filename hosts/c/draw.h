#ifndef DRAW_H
#define DRAW_H
#include "turns.h"

// The library's text has no zero byte after it, so it's printed with "%.*s".
#define TEXT(text) (int)(text).size, (text).data

// Prints a player's receipt, map, prices, boats, accounts and orders.
void draw_report(const turns_Report *report);

#endif
