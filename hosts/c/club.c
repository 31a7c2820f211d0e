// The club's program. It keeps the files, and leaves every rule to the library.
#include <errno.h>
#include <stdio.h>
#include <stdlib.h>
#include <string.h>
#include "draw.h"
#include "turns.h"

static const char usage[] =
  "usage: club new SETUP GAME               start a game\n"
  "       club check GAME ORDERS...         say which order files would count\n"
  "       club play GAME NEXT ORDERS...     play a turn, and save the result as NEXT\n"
  "       club report GAME PLAYER           draw what has reached a player's home\n";

static _Noreturn void give_up(const char *subject, const char *reason) {
  fprintf(stderr, "club: %s: %s\n", subject, reason);
  exit(1);
}

// The capacity stays 0, which tells the library that the memory is ours.
static turns_U8List read_file(const char *path) {
  FILE *file = fopen(path, "rb");
  if (!file) give_up(path, strerror(errno));

  turns_U8List contents = {0};
  for (size_t room = 4096; !feof(file); room *= 2) {
    contents.data = realloc(contents.data, room);
    if (!contents.data) give_up(path, "out of memory");
    contents.size += fread(contents.data + contents.size, 1, room - contents.size, file);
    if (ferror(file)) give_up(path, strerror(errno));
  }
  fclose(file);
  return contents;
}

static turns_Game load_game(const char *path) {
  turns_U8List saved = read_file(path);
  turns_GameOrBadSave loaded = turns_Game_load((turns_Bytes){saved.data, saved.size});
  free(saved.data);
  if (loaded.kind == turns_GameOrBadSave_ok) return loaded.ok;
  if (loaded.failed == turns_BadSave_newer) give_up(path, "this game was saved by a newer program");
  give_up(path, loaded.failed == turns_BadSave_damaged ? "this saved game is damaged" : "this isn't a saved game");
}

// A save never replaces a file, so a slip or a power cut can't cost the club an earlier week.
static void save_game(const turns_Game *game, const char *path) {
  FILE *file = fopen(path, "wbx");
  if (!file) give_up(path, strerror(errno));

  turns_U8List saved = turns_Game_save(game);
  bool is_written = fwrite(saved.data, 1, saved.size, file) == saved.size;
  turns_drop_U8List(&saved);
  if (fclose(file) != 0 || !is_written) {
    const char *reason = strerror(errno);
    remove(path);
    give_up(path, reason);
  }
}

static void print_mistake(FILE *out, const char *path, const turns_Mistake *mistake) {
  turns_Text reason = turns_describe(mistake);
  fprintf(out, "%s: refused, %.*s\n", path, TEXT(reason));
  turns_drop_Text(&reason);
}

static int start_game(const char *setup_path, const char *game_path) {
  turns_U8List setup = read_file(setup_path);
  turns_GameOrMistake made = turns_Game_new((turns_Bytes){setup.data, setup.size});
  free(setup.data);
  if (made.kind == turns_GameOrMistake_failed) {
    print_mistake(stderr, setup_path, &made.failed);
    turns_drop_Mistake(&made.failed);
    return 1;
  }

  save_game(&made.ok, game_path);
  turns_drop_Game(&made.ok);
  return 0;
}

// Returns whether every file either counts or has been replaced by a later revision.
static bool print_verdicts(const turns_Chart *chart, turns_VerdictList verdicts, char **paths) {
  bool is_clean = true;
  for (size_t i = 0; i < verdicts.size; i++) {
    const turns_Verdict *verdict = &verdicts.data[i];
    switch (verdict->kind) {
    case turns_Verdict_accepted:
      printf("%s: accepted for %.*s\n", paths[i], TEXT(chart->players.data[verdict->accepted].name));
      break;
    case turns_Verdict_replaced:
      printf("%s: replaced by a higher revision\n", paths[i]);
      break;
    case turns_Verdict_conflicting:
      printf("%s: set aside, as %.*s has other orders with this revision\n", paths[i],
             TEXT(chart->players.data[verdict->conflicting].name));
      is_clean = false;
      break;
    case turns_Verdict_refused:
      print_mistake(stdout, paths[i], &verdict->refused);
      is_clean = false;
      break;
    }
  }
  return is_clean;
}

static void print_missing(const turns_Chart *chart, turns_VerdictList verdicts) {
  for (size_t player = 0; player < chart->players.size; player++) {
    bool is_missing = true;
    for (size_t i = 0; i < verdicts.size; i++) {
      const turns_Verdict *verdict = &verdicts.data[i];
      if (verdict->kind == turns_Verdict_accepted && (size_t)verdict->accepted == player) is_missing = false;
    }
    if (is_missing) printf("%.*s is missing, so earlier orders stand\n", TEXT(chart->players.data[player].name));
  }
}

// With no `next_path`, the files are only checked.
static int take_orders(const char *game_path, const char *next_path, char **paths, size_t count) {
  turns_Game game = load_game(game_path);
  turns_U8List *files = calloc(count + 1, sizeof *files);
  if (!files) give_up(game_path, "out of memory");
  for (size_t i = 0; i < count; i++) files[i] = read_file(paths[i]);

  long long turn = turns_Game_turn(&game);
  turns_U8ListSlice all = {files, count};
  turns_VerdictList verdicts = next_path ? turns_Game_play(&game, all) : turns_Game_check(&game, all);
  if (next_path) save_game(&game, next_path);

  turns_Chart chart = turns_Game_chart(&game);
  bool is_clean = print_verdicts(&chart, verdicts, paths);
  print_missing(&chart, verdicts);
  if (next_path) printf("Turn %lld is played.\n", turn);

  turns_drop_Chart(&chart);
  turns_drop_VerdictList(&verdicts);
  for (size_t i = 0; i < count; i++) free(files[i].data);
  free(files);
  turns_drop_Game(&game);
  return next_path || is_clean ? 0 : 1;
}

static int show_report(const char *game_path, const char *name) {
  turns_Game game = load_game(game_path);
  turns_IntOrNone player = turns_Game_find_player(&game, (turns_Bytes){(const uint8_t *)name, strlen(name)});
  turns_ReportOrNone report = {0};
  if (player.is_some) report = turns_Game_report(&game, player.value);
  turns_drop_Game(&game);
  if (!report.is_some) give_up(name, "no player has this name");

  draw_report(&report.value);
  turns_drop_Report(&report.value);
  return 0;
}

static int run(int argc, char **argv) {
  const char *command = argc > 1 ? argv[1] : "";
  if (!strcmp(command, "new") && argc == 4) return start_game(argv[2], argv[3]);
  if (!strcmp(command, "check") && argc >= 3) return take_orders(argv[2], NULL, argv + 3, argc - 3);
  if (!strcmp(command, "play") && argc >= 4) return take_orders(argv[2], argv[3], argv + 4, argc - 4);
  if (!strcmp(command, "report") && argc == 4) return show_report(argv[2], argv[3]);

  fputs(usage, stderr);
  return 2;
}

int main(int argc, char **argv) {
  int status = run(argc, argv);
  if (fflush(stdout) != 0 || ferror(stdout)) give_up("output", "it couldn't all be written");
  return status;
}
