// Draws a report as plain text. It's given nothing but the report, so it can't show too much.
#include <inttypes.h>
#include <stdio.h>
#include "draw.h"

enum { NAME_WIDTH = 12, LONGEST_OPEN_SEA = 3 };

// printf pads by bytes, which would misalign a name with an accent.
static void print_name(turns_Text name) {
  int width = 0;
  for (size_t i = 0; i < name.size; i++) width += (name.data[i] & 0xc0) != 0x80;
  printf("%.*s%*s", TEXT(name), width < NAME_WIDTH ? NAME_WIDTH - width : 1, "");
}

static void print_age(const turns_Report *report, const turns_News *news) {
  int64_t days = report->day - news->day;
  if (days == 0) printf("today");
  else if (days == 1) printf("yesterday");
  else printf("%" PRId64 " days ago", days);
}

// The first league after `after` that has a port or a sighting, or -1.
static int64_t next_landmark(const turns_Report *report, int64_t after) {
  int64_t next = INT64_MAX;
  for (size_t i = 0; i < report->chart.ports.size; i++) {
    int64_t league = report->chart.ports.data[i].league;
    if (after < league && league < next) next = league;
  }
  for (size_t i = 0; i < report->news.size; i++) {
    const turns_Fact *fact = &report->news.data[i].fact;
    if (fact->kind == turns_Fact_boat && after < fact->boat.league && fact->boat.league < next) next = fact->boat.league;
  }
  return next == INT64_MAX ? -1 : next;
}

static void draw_league(const turns_Report *report, int64_t league) {
  const turns_Chart *chart = &report->chart;
  turns_Text name = {"", 0, 0};
  char mark = '|';
  for (size_t i = 0; i < chart->ports.size; i++) {
    if (chart->ports.data[i].league != league) continue;
    name = chart->ports.data[i].name;
    mark = (int64_t)i == chart->players.data[report->player].home ? '@' : 'O';
  }
  printf("%5" PRId64 "  ", league);
  print_name(name);
  printf("%c ~", mark);

  for (size_t i = 0; i < report->news.size; i++) {
    const turns_News *news = &report->news.data[i];
    if (news->fact.kind != turns_Fact_boat || news->fact.boat.league != league) continue;
    printf(" %.*s%s", TEXT(chart->boats.data[news->fact.boat.boat].name), news->day < report->day ? "?" : "");
  }
  putchar('\n');
}

static void draw_map(const turns_Report *report) {
  puts("\nTHE COAST  (@ is home, and ? marks where a boat was last heard of)");
  for (int64_t league = next_landmark(report, -1), next; league >= 0; league = next) {
    draw_league(report, league);
    next = next_landmark(report, league);
    if (next - league - 1 > LONGEST_OPEN_SEA) printf("%*s: ~\n", 7 + NAME_WIDTH, "");
    else for (int64_t between = league + 1; between < next; between++) draw_league(report, between);
  }
}

static void print_price(const char *verb, turns_IntOrNone price) {
  if (price.is_some) printf("  %s at %3" PRId64, verb, price.value);
  else printf("  %s at   -", verb);
}

static void draw_market(const turns_Report *report, const turns_News *news) {
  const turns_MarketNews *market = &news->fact.market;
  const turns_Port *port = &report->chart.ports.data[market->port];
  printf("  %.*s, %" PRId64 " berth%s, seen ", TEXT(port->name), port->berths, port->berths == 1 ? "" : "s");
  print_age(report, news);
  putchar('\n');

  for (size_t good = 0; good < market->quotes.size; good++) {
    const turns_Quote *quote = &market->quotes.data[good];
    if (!quote->buy_at.is_some && !quote->sell_at.is_some) continue;
    printf("    ");
    print_name(report->chart.goods.data[good]);
    printf("%4" PRId64 " in stock", quote->stock);
    print_price("buy", quote->buy_at);
    print_price("sell", quote->sell_at);
    putchar('\n');
  }
}

static void draw_boat(const turns_Report *report, const turns_News *news) {
  const turns_BoatNews *seen = &news->fact.boat;
  const turns_Boat *boat = &report->chart.boats.data[seen->boat];
  printf("  ");
  print_name(boat->name);
  print_name(report->chart.players.data[boat->owner].name);
  printf("at league %" PRId64 ", ", seen->league);
  print_age(report, news);
  printf(", with %" PRId64 " coins", seen->coins);
  for (size_t good = 0; good < seen->cargo.size; good++) {
    if (seen->cargo.data[good]) printf(", %" PRId64 " %.*s", seen->cargo.data[good], TEXT(report->chart.goods.data[good]));
  }
  putchar('\n');
}

// Prints a route as an order file has it, so that a player can copy it. Returns whether it has calls.
static bool draw_route(const turns_Chart *chart, const char *kind, int64_t boat, turns_CallList calls) {
  if (calls.size) printf("  %s %.*s\n", kind, TEXT(chart->boats.data[boat].name));
  for (size_t i = 0; i < calls.size; i++) {
    const turns_Call *call = &calls.data[i];
    printf("    call %.*s\n", TEXT(chart->ports.data[call->port].name));
    for (size_t j = 0; j < call->trades.size; j++) {
      const turns_Trade *trade = &call->trades.data[j];
      printf("      %s ", trade->side == turns_Side_buy ? "buy" : "sell");
      if (trade->crates == turns_max_amount) printf("all");
      else printf("%" PRId64, trade->crates);
      printf(" %.*s at %" PRId64 "\n", TEXT(chart->goods.data[trade->good]), trade->limit);
    }
  }
  return calls.size > 0;
}

void draw_report(const turns_Report *report) {
  const turns_Chart *chart = &report->chart;
  printf("%.*s: report for %.*s on the evening of day %" PRId64 ". The next turn is %" PRId64 ".\n",
         TEXT(chart->game), TEXT(chart->players.data[report->player].name), report->day, report->next_turn);
  draw_map(report);

  puts("\nMARKETS");
  for (size_t i = 0; i < report->news.size; i++) {
    if (report->news.data[i].fact.kind == turns_Fact_market) draw_market(report, &report->news.data[i]);
  }

  puts("\nBOATS");
  for (size_t i = 0; i < report->news.size; i++) {
    if (report->news.data[i].fact.kind == turns_Fact_boat) draw_boat(report, &report->news.data[i]);
  }

  puts("\nORDERS WAITING AT HOME");
  bool has_any = false;
  for (size_t i = 0; i < report->orders.size; i++) {
    const turns_BoatOrders *orders = &report->orders.data[i];
    has_any |= draw_route(chart, "voyage", orders->boat, orders->waiting.voyage);
    has_any |= draw_route(chart, "standing", orders->boat, orders->waiting.standing);
  }
  if (!has_any) puts("  None.");
}
