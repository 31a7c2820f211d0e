// Draws a report as plain text. It's given nothing but the report, so it can't show too much.
#include <inttypes.h>
#include <stdio.h>
#include "draw.h"

enum { NAME_WIDTH = 12, LONGEST_OPEN_SEA = 3 };

// printf pads by bytes, which would misalign a name with an accent.
static void print_name(turns_Text name) {
  int width = 0;
  for (size_t i = 0; i < name.size; i++) width += (name.data[i] & 0xc0) != 0x80;
  printf("%.*s%*s", TEXT(name), width < NAME_WIDTH ? NAME_WIDTH - width : 1, "");
}

static void print_age(const turns_Report *report, const turns_News *news) {
  int64_t days = report->day - news->day;
  if (days == 0) printf("today");
  else if (days == 1) printf("yesterday");
  else printf("%" PRId64 " days ago", days);
}

// The first league after `after` that has a port or a sighting, or -1.
static int64_t next_landmark(const turns_Report *report, int64_t after) {
  int64_t next = INT64_MAX;
  for (size_t i = 0; i < report->chart.ports.size; i++) {
    int64_t league = report->chart.ports.data[i].league;
    if (after < league && league < next) next = league;
  }
  for (size_t i = 0; i < report->news.size; i++) {
    const turns_Fact *fact = &report->news.data[i].fact;
    if (fact->kind == turns_Fact_boat && after < fact->boat.league && fact->boat.league < next) next = fact->boat.league;
  }
  return next == INT64_MAX ? -1 : next;
}

static void draw_league(const turns_Report *report, int64_t league) {
  const turns_Chart *chart = &report->chart;
  turns_Text name = {"", 0, 0};
  char mark = '|';
  for (size_t i = 0; i < chart->ports.size; i++) {
    if (chart->ports.data[i].league != league) continue;
    name = chart->ports.data[i].name;
    mark = (int64_t)i == chart->players.data[report->player].home ? '@' : 'O';
  }
  printf("%5" PRId64 "  ", league);
  print_name(name);
  printf("%c ~", mark);

  for (size_t i = 0; i < report->news.size; i++) {
    const turns_News *news = &report->news.data[i];
    if (news->fact.kind != turns_Fact_boat || news->fact.boat.league != league) continue;
    printf(" %.*s%s", TEXT(chart->boats.data[news->fact.boat.boat].name), news->day < report->day ? "?" : "");
  }
  putchar('\n');
}

static void draw_map(const turns_Report *report) {
  puts("\nTHE COAST  (@ is home, and ? marks where a boat was last heard of)");
  for (int64_t league = next_landmark(report, -1), next; league >= 0; league = next) {
    draw_league(report, league);
    next = next_landmark(report, league);
    if (next - league - 1 > LONGEST_OPEN_SEA) printf("%*s: ~\n", 7 + NAME_WIDTH, "");
    else for (int64_t between = league + 1; between < next; between++) draw_league(report, between);
  }
}

static void print_price(const char *verb, turns_IntOrNone price) {
  if (price.is_some) printf("  %s at %3" PRId64, verb, price.value);
  else printf("  %s at   -", verb);
}

static void draw_market(const turns_Report *report, const turns_News *news) {
  const turns_MarketNews *market = &news->fact.market;
  const turns_Port *port = &report->chart.ports.data[market->port];
  printf("  %.*s, %" PRId64 " berth%s, seen ", TEXT(port->name), port->berths, port->berths == 1 ? "" : "s");
  print_age(report, news);
  putchar('\n');

  for (size_t good = 0; good < market->quotes.size; good++) {
    const turns_Quote *quote = &market->quotes.data[good];
    if (!quote->buy_at.is_some && !quote->sell_at.is_some) continue;
    printf("    ");
    print_name(report->chart.goods.data[good]);
    printf("%4" PRId64 " in stock", quote->stock);
    print_price("buy", quote->buy_at);
    print_price("sell", quote->sell_at);
    putchar('\n');
  }
}

static void print_hold(const turns_Chart *chart, int64_t coins, turns_IntList cargo) {
  printf("%" PRId64 " coins", coins);
  for (size_t good = 0; good < cargo.size; good++) {
    if (cargo.data[good]) printf(", %" PRId64 " %.*s", cargo.data[good], TEXT(chart->goods.data[good]));
  }
}

static void draw_boat(const turns_Report *report, const turns_News *news) {
  const turns_BoatNews *seen = &news->fact.boat;
  const turns_Boat *boat = &report->chart.boats.data[seen->boat];
  printf("  ");
  print_name(boat->name);
  print_name(report->chart.players.data[boat->owner].name);
  printf("at league %" PRId64 ", ", seen->league);
  print_age(report, news);
  printf(", with ");
  print_hold(&report->chart, seen->coins, seen->cargo);
  putchar('\n');
}

// Prints a trade as an order file has it.
static void print_trade(const turns_Chart *chart, const turns_Trade *trade) {
  printf("%s ", trade->side == turns_Side_buy ? "buy" : "sell");
  if (trade->crates == turns_max_amount) printf("all");
  else printf("%" PRId64, trade->crates);
  printf(" %.*s at %" PRId64, TEXT(chart->goods.data[trade->good]), trade->limit);
}

static void print_reason(const turns_Reason *reason) {
  switch (reason->kind) {
  case turns_Reason_not_dealt_in: printf("not dealt in here"); break;
  case turns_Reason_hold_full: printf("hold full"); break;
  case turns_Reason_sold_out: printf("sold out"); break;
  case turns_Reason_too_dear: printf("too dear at %" PRId64, reason->too_dear); break;
  case turns_Reason_too_few_coins: printf("too few coins at %" PRId64, reason->too_few_coins); break;
  case turns_Reason_none_aboard: printf("none left aboard"); break;
  case turns_Reason_warehouse_full: printf("warehouse full"); break;
  case turns_Reason_too_cheap: printf("too cheap at %" PRId64, reason->too_cheap); break;
  }
}

static void draw_outcome(const turns_Chart *chart, const turns_Outcome *outcome) {
  printf("      ");
  print_trade(chart, &outcome->ordered);
  printf(": %s ", outcome->ordered.side == turns_Side_buy ? "bought" : "sold");
  if (outcome->crates) printf("%" PRId64 " for %" PRId64, outcome->crates, outcome->coins);
  else printf("none");
  if (outcome->stopped.is_some) {
    printf(", ");
    print_reason(&outcome->stopped.value);
  }
  putchar('\n');
}

// Prints each call on one line, with its trades.
static void draw_calls(const turns_Chart *chart, turns_CallList calls) {
  for (size_t i = 0; i < calls.size; i++) {
    const turns_Call *call = &calls.data[i];
    printf("      %.*s", TEXT(chart->ports.data[call->port].name));
    for (size_t j = 0; j < call->trades.size; j++) {
      printf(j ? ", " : ": ");
      print_trade(chart, &call->trades.data[j]);
    }
    putchar('\n');
  }
}

static void draw_entry(const turns_Chart *chart, const turns_Entry *entry) {
  printf("    Day %" PRId64 ": ", entry->day);
  if (entry->event.kind == turns_Event_took) {
    printf("took %s, with ", entry->event.took.kind == turns_Kind_voyage ? "a voyage" : "standing orders");
    print_hold(chart, entry->coins, entry->cargo);
    putchar('\n');
    draw_calls(chart, entry->event.took.calls);
    return;
  }

  const turns_Visit *visit = &entry->event.called;
  printf("called at %.*s, ", TEXT(chart->ports.data[visit->port].name));
  if (visit->days_waited) printf("waited %" PRId64 " day%s", visit->days_waited, visit->days_waited == 1 ? "" : "s");
  else printf("no wait");
  printf(", leaving ");
  print_hold(chart, entry->coins, entry->cargo);
  putchar('\n');
  for (size_t i = 0; i < visit->trades.size; i++) draw_outcome(chart, &visit->trades.data[i]);
}

static void draw_homecoming(const turns_Report *report, const turns_Homecoming *homecoming) {
  const turns_Due *due = &homecoming->due.value;
  printf("    %.*s is ", TEXT(report->chart.boats.data[homecoming->boat].name));
  if (!homecoming->due.is_some) puts("away, with no due day until an entry comes home");
  else if (due->day == report->day) puts("home now");
  else if (due->missed.is_some)
    printf("overdue: she was due on day %" PRId64 ", and can't be home before day %" PRId64
           ", in time for orders in turn %" PRId64 "\n", due->missed.value, due->day, due->turn);
  else printf("due home on day %" PRId64 ", free for orders in turn %" PRId64 "\n", due->day, due->turn);
}

// `own` is the boat's place among the player's own.
static void draw_account(const turns_Report *report, size_t own) {
  const turns_Chart *chart = &report->chart;
  const turns_BoatAccount *account = &report->accounts.data[own];
  const turns_Boat *boat = &chart->boats.data[account->boat];
  turns_EntryList entries = account->entries;
  printf("  %.*s, hold of %" PRId64 " crate%s", TEXT(boat->name), boat->capacity, boat->capacity == 1 ? "" : "s");
  puts(!account->left.is_some ? ": no entries yet" : !entries.size ? ": no new entries" : "");
  draw_homecoming(report, &report->homecomings.data[own]);
  for (size_t i = 0; i < entries.size; i++) draw_entry(chart, &entries.data[i]);
  if (!account->left.is_some) return;

  const turns_CallsLeft *left = &account->left.value;
  printf("    Calls left as of day %" PRId64 ":", left->day);
  if (!left->calls.size) {
    puts(" none");
  } else if (entries.size && entries.data[entries.size - 1].event.kind == turns_Event_took) {
    puts(" all those just taken");
  } else {
    putchar('\n');
    draw_calls(chart, left->calls);
  }
}

// Prints a route as an order file has it, so that a player can copy it. Returns whether it has calls.
static bool draw_route(const turns_Chart *chart, const char *kind, int64_t boat, turns_CallList calls) {
  if (calls.size) printf("  %s %.*s\n", kind, TEXT(chart->boats.data[boat].name));
  for (size_t i = 0; i < calls.size; i++) {
    const turns_Call *call = &calls.data[i];
    printf("    call %.*s\n", TEXT(chart->ports.data[call->port].name));
    for (size_t j = 0; j < call->trades.size; j++) {
      printf("      ");
      print_trade(chart, &call->trades.data[j]);
      putchar('\n');
    }
  }
  return calls.size > 0;
}

static void draw_receipt(const turns_Report *report) {
  if (!report->receipt.is_some) return;

  const turns_Receipt *receipt = &report->receipt.value;
  printf("Your orders for turn %" PRId64 ": ", report->next_turn - 1);
  switch (receipt->kind) {
  case turns_Receipt_accepted:
    printf("revision %" PRId64 " was accepted.\n", receipt->accepted);
    break;
  case turns_Receipt_set_aside:
    printf("different orders shared revision %" PRId64 ", so all were set aside, and earlier orders stand.\n",
           receipt->set_aside);
    break;
  case turns_Receipt_no_file:
    puts("no file was accepted, so earlier orders stand.");
    break;
  }
}

void draw_report(const turns_Report *report) {
  const turns_Chart *chart = &report->chart;
  printf("%.*s: report for %.*s on the evening of day %" PRId64 ". The next turn is %" PRId64 ".\n",
         TEXT(chart->game), TEXT(chart->players.data[report->player].name), report->day, report->next_turn);
  draw_receipt(report);
  draw_map(report);

  puts("\nMARKETS");
  for (size_t i = 0; i < report->news.size; i++) {
    if (report->news.data[i].fact.kind == turns_Fact_market) draw_market(report, &report->news.data[i]);
  }

  puts("\nBOATS");
  for (size_t i = 0; i < report->news.size; i++) {
    if (report->news.data[i].fact.kind == turns_Fact_boat) draw_boat(report, &report->news.data[i]);
  }

  puts("\nCAPTAINS' ACCOUNTS");
  for (size_t i = 0; i < report->accounts.size; i++) draw_account(report, i);
  if (!report->accounts.size) puts("  None.");

  puts("\nORDERS WAITING AT HOME");
  bool has_any = false;
  for (size_t i = 0; i < report->orders.size; i++) {
    const turns_BoatOrders *orders = &report->orders.data[i];
    has_any |= draw_route(chart, "voyage", orders->boat, orders->waiting.voyage);
    has_any |= draw_route(chart, "standing", orders->boat, orders->waiting.standing);
  }
  if (!has_any) puts("  None.");
}
