// A timekeeper's console, which reads commands from standard input. README.md lists them.
// People count teams, legs and lines from 1, and the library counts them from 0.
#define _POSIX_C_SOURCE 200809L
#include <ctype.h>
#include <inttypes.h>
#include <stdio.h>
#include <stdlib.h>
#include <string.h>
#include "ekiden.h"

static ekiden_Book book;
static bool is_open;
static char *rest;  // What's left of the command that's being read.

// ---- Input ----

static bool complain(const char *why) {
  printf("? %s\n", why);
  return false;
}

static bool refused(ekiden_Refusal why) {
  ekiden_Str message = ekiden_Refusal_message(why);
  printf("? %.*s\n", (int)message.size, message.data);
  return false;
}

static bool at_end(void) {
  while (isspace((unsigned char)*rest)) rest++;
  return *rest == '\0' || *rest == '#';
}

static bool read_end(void) { return at_end() || complain("too many words"); }

static bool at_gap(const char *at) { return *at == '\0' || isspace((unsigned char)*at); }

static bool skip_word(const char *word) {
  size_t size = strlen(word);
  if (at_end() || strncmp(rest, word, size) != 0 || !at_gap(rest + size)) return false;
  rest += size;
  return true;
}

static bool read_digits(int32_t *number) {
  if (!isdigit((unsigned char)*rest)) return false;
  long long value = strtoll(rest, &rest, 10);
  if (value > INT32_MAX) return false;
  *number = (int32_t)value;
  return true;
}

static bool read_number(int32_t *number) {
  return (!at_end() && read_digits(number) && at_gap(rest)) || complain("expected a number");
}

static bool read_index(int64_t *index) {
  int32_t number;
  if (!read_number(&number)) return false;
  *index = number - 1;
  return true;
}

// Reads M:SS or H:MM:SS.
static bool read_time(int32_t *seconds) {
  int32_t part = 0, colons = 0;
  bool is_good = !at_end() && read_digits(&part);
  int64_t total = part;
  for (; is_good && *rest == ':' && colons < 2; colons++) {
    const char *digits = ++rest;
    is_good = read_digits(&part) && rest == digits + 2 && part < 60;
    total = total * 60 + part;
  }
  if (!is_good || colons == 0 || !at_gap(rest) || total > INT32_MAX) {
    return complain("expected a time, such as 15:07 or 1:02:30");
  }
  *seconds = (int32_t)total;
  return true;
}

// Reads +TIME or -TIME.
static bool read_signed_time(int32_t *seconds) {
  if (at_end() || (*rest != '+' && *rest != '-') || at_gap(rest + 1)) {
    return complain("expected a time with a sign, such as +0:20 or -0:20");
  }
  bool is_earlier = *rest++ == '-';
  if (!read_time(seconds)) return false;
  if (is_earlier) *seconds = -*seconds;
  return true;
}

static bool read_checkpoint(ekiden_Checkpoint *at) {
  return read_index(&at->leg) && read_number(&at->meters);
}

// Returns room for one item for each word that's left in the command.
static void *room_for_rest(size_t item_size) {
  void *room = calloc(strlen(rest) + 1, item_size);
  if (!room) abort();
  return room;
}

// ---- Changing the book ----

static bool open_book(void) {
  if (is_open) return complain("the race is already set up");
  int32_t teams;
  ekiden_Leg *legs = room_for_rest(sizeof *legs);
  size_t count = 0;
  bool is_good = read_number(&teams);
  while (is_good && !at_end()) is_good = read_number(&legs[count++].meters);
  if (is_good) {
    ekiden_BookOrRefusal made =
        ekiden_Book_new(teams, (ekiden_LegSlice){legs, count}, ekiden_usual_fastest_pace);
    is_open = made.kind == ekiden_BookOrRefusal_ok || refused(made.failed);
    if (is_open) book = made.ok;
  }
  free(legs);
  return is_open;
}

static bool set_cutoff(void) {
  int64_t leg;
  ekiden_Cutoff cutoff = {.kind = ekiden_Cutoff_no_cutoff};
  if (!read_index(&leg)) return false;
  if (skip_word("at")) {
    cutoff.kind = ekiden_Cutoff_at;
    if (!read_time(&cutoff.at)) return false;
  } else if (skip_word("behind")) {
    cutoff.kind = ekiden_Cutoff_behind_leader;
    if (!read_time(&cutoff.behind_leader)) return false;
  } else if (!skip_word("none")) {
    return complain("expected at, behind or none");
  }
  if (!read_end()) return false;
  ekiden_NothingOrRefusal done = ekiden_Book_set_cutoff(&book, leg, &cutoff);
  return done.kind == ekiden_NothingOrRefusal_ok || refused(done.failed);
}

static bool set_plan(void) {
  int64_t leg;
  ekiden_IntOrNone team = {.is_some = !skip_word("all")};
  if ((team.is_some && !read_index(&team.value)) || !read_index(&leg)) return false;
  ekiden_I32OrNone plan = {.is_some = !skip_word("none")};
  if ((plan.is_some && !read_time(&plan.value)) || !read_end()) return false;
  ekiden_NothingOrRefusal done = ekiden_Book_set_plan(&book, team, leg, plan);
  return done.kind == ekiden_NothingOrRefusal_ok || refused(done.failed);
}

// A group start's teams are put in `teams`.
static bool read_entry(ekiden_Entry *entry, int64_t *teams) {
  if (skip_word("time")) {
    entry->kind = ekiden_Entry_passing;
    ekiden_Passing *passing = &entry->passing;
    return read_index(&passing->team) && read_checkpoint(&passing->at) &&
           read_time(&passing->clock) && read_end();
  }
  if (!skip_word("group")) return complain("no such command");
  entry->kind = ekiden_Entry_group_start;
  ekiden_GroupStart *start = &entry->group_start;
  start->teams = (ekiden_IntList){.data = teams};
  bool is_good = read_index(&start->leg) && read_time(&start->clock);
  while (is_good && !at_end()) is_good = read_index(&teams[start->teams.size++]);
  return is_good;
}

// Writes a new entry, which corrects the line `wrong` unless that's NULL.
static bool write_entry(const int64_t *wrong) {
  ekiden_Entry entry;
  int64_t *teams = room_for_rest(sizeof *teams);
  bool is_good = read_entry(&entry, teams);
  if (is_good) {
    ekiden_IntOrRefusal line =
        wrong ? ekiden_Book_correct(&book, *wrong, &entry) : ekiden_Book_enter(&book, &entry);
    is_good = line.kind == ekiden_IntOrRefusal_ok || refused(line.failed);
    if (is_good) printf("line %" PRId64 "\n", line.ok + 1);
  }
  free(teams);
  return is_good;
}

static bool withdraw(void) {
  int64_t line;
  if (!read_index(&line) || !read_end()) return false;
  ekiden_NothingOrRefusal done = ekiden_Book_withdraw(&book, line);
  return done.kind == ekiden_NothingOrRefusal_ok || refused(done.failed);
}

// Says which lines the book's last `count` lines replaced.
static void print_new_numbers(int64_t count) {
  ekiden_LineList lines = ekiden_Book_history(&book);
  int64_t first_new = (int64_t)lines.size - count;
  for (size_t i = 0; i < lines.size; i++) {
    ekiden_LineState state = lines.data[i].state;
    if (state.kind == ekiden_LineState_replaced_by && state.replaced_by >= first_new) {
      printf("line %zu is now line %" PRId64 "\n", i + 1, state.replaced_by + 1);
    }
  }
  ekiden_drop_LineList(&lines);
}

static bool shift(void) {
  ekiden_Checkpoint at;
  int32_t seconds;
  if (!read_checkpoint(&at) || !read_signed_time(&seconds) || !read_end()) return false;
  ekiden_IntOrRefusal moved = ekiden_Book_shift(&book, &at, seconds);
  if (moved.kind != ekiden_IntOrRefusal_ok) return refused(moved.failed);
  printf("moved %" PRId64 "\n", moved.ok);
  print_new_numbers(moved.ok);
  return true;
}

// ---- Display ----

typedef struct { char text[32]; } Cell;

static Cell time_cell(int64_t seconds) {
  Cell cell;
  snprintf(cell.text, sizeof cell.text, "%" PRId64 ":%02d:%02d", seconds / 3600,
           (int)(seconds / 60 % 60), (int)(seconds % 60));
  return cell;
}

static Cell time_or_unknown(ekiden_IntOrNone time) {
  return time.is_some ? time_cell(time.value) : (Cell){"unknown"};
}

static Cell number_or_dash(ekiden_IntOrNone number, bool has_sign) {
  Cell cell = {"-"};
  if (number.is_some) {
    snprintf(cell.text, sizeof cell.text, "%s%" PRId64, has_sign && number.value > 0 ? "+" : "",
             number.value);
  }
  return cell;
}

static bool show_flags(const ekiden_Results *results) {
  if (!read_end()) return false;
  ekiden_FlagList flags = ekiden_Results_flags(results);
  if (flags.size == 0) puts("No flags");
  for (size_t i = 0; i < flags.size; i++) {
    ekiden_Flag flag = flags.data[i];
    ekiden_Str message = ekiden_Problem_message(flag.problem);
    printf("Flag on line %" PRId64, flag.line + 1);
    if (flag.other_line.is_some) printf(" and line %" PRId64, flag.other_line.value + 1);
    printf(" (team %" PRId64 ", leg %" PRId64 "): %.*s\n", flag.team + 1, flag.leg + 1,
           (int)message.size, message.data);
  }
  ekiden_drop_FlagList(&flags);
  return true;
}

static bool show_legs(const ekiden_Results *results) {
  int64_t team;
  if (!read_index(&team) || !read_end()) return false;
  ekiden_LegResultListOrRefusal legs = ekiden_Results_legs(results, team);
  if (legs.kind != ekiden_LegResultListOrRefusal_ok) return refused(legs.failed);
  printf("Team %" PRId64 "\n  leg     time    total\n", team + 1);
  for (size_t i = 0; i < legs.ok.size; i++) {
    ekiden_LegResult leg = legs.ok.data[i];
    printf("%5zu %8s %8s%s%s\n", i + 1, time_or_unknown(leg.seconds).text,
           time_or_unknown(leg.total).text, leg.was_sent_off ? "  group start" : "",
           leg.is_disputed ? "  disputed" : "");
  }
  ekiden_drop_LegResultList(&legs.ok);
  return true;
}

static bool show_ranking(const ekiden_Results *results, bool is_road) {
  ekiden_Checkpoint at;
  if (!read_checkpoint(&at) || !read_end()) return false;
  ekiden_RankingOrRefusal ranking =
      is_road ? ekiden_Results_road_order(results, &at) : ekiden_Results_standings(results, &at);
  if (ranking.kind != ekiden_RankingOrRefusal_ok) return refused(ranking.failed);
  printf("%s at %" PRId32 " m of leg %" PRId64 "%s\nplace  team     time  gained\n",
         is_road ? "Road order" : "Standings", at.meters, at.leg + 1,
         ranking.ok.is_complete ? "" : " (incomplete)");
  for (size_t i = 0; i < ranking.ok.rows.size; i++) {
    ekiden_Row row = ranking.ok.rows.data[i];
    printf("%5s %5" PRId64 " %8s %7s\n", number_or_dash(row.place, false).text, row.team + 1,
           time_or_unknown(row.seconds).text, number_or_dash(row.places_gained, true).text);
  }
  ekiden_drop_Ranking(&ranking.ok);
  return true;
}

static void print_pace(ekiden_Pace pace) {
  switch (pace.kind) {
  case ekiden_Pace_needed: {
    ekiden_Target target = pace.needed;
    printf("%" PRId64 ":%02d per km for %" PRId32 " m", target.seconds_per_km / 60,
           (int)(target.seconds_per_km % 60), target.meters_left);
    break;
  }
  case ekiden_Pace_out_of_reach: printf("the cutoff is out of reach"); break;
  case ekiden_Pace_unknown: printf("the pace is unknown"); break;
  case ekiden_Pace_no_cutoff: printf("there's no cutoff"); break;
  case ekiden_Pace_handed_over: printf("the sash was handed over"); break;
  case ekiden_Pace_sent_off: printf("the next runner was sent off"); break;
  }
}

static bool show_pace(const ekiden_Results *results) {
  int64_t team, leg;
  if (!read_index(&team) || !read_index(&leg) || !read_end()) return false;
  ekiden_PaceOrRefusal pace = ekiden_Results_pace(results, team, leg);
  if (pace.kind != ekiden_PaceOrRefusal_ok) return refused(pace.failed);
  printf("Team %" PRId64 ", leg %" PRId64 ": ", team + 1, leg + 1);
  print_pace(pace.ok);
  if (pace.ok.kind == ekiden_Pace_needed) {
    printf(" to beat the cutoff at %s", time_cell(pace.ok.needed.cutoff).text);
  }
  putchar('\n');
  return true;
}

static void print_cutoff(ekiden_ExpectedCutoff cutoff) {
  switch (cutoff.kind) {
  case ekiden_ExpectedCutoff_unknown: printf("the cutoff is unknown"); break;
  case ekiden_ExpectedCutoff_no_cutoff: printf("there's no cutoff"); break;
  case ekiden_ExpectedCutoff_firm:
    printf("the cutoff is firm at %s", time_cell(cutoff.firm).text);
    break;
  case ekiden_ExpectedCutoff_estimated:
    printf("the cutoff is estimated at %s", time_cell(cutoff.estimated).text);
    break;
  }
}

static Cell margin_or_unknown(ekiden_IntOrNone margin) {
  if (!margin.is_some || margin.value == 0) return time_or_unknown(margin);
  Cell cell;
  snprintf(cell.text, sizeof cell.text, "%c%.30s", margin.value > 0 ? '+' : '-',
           time_cell(imaxabs(margin.value)).text);
  return cell;
}

static bool show_forecast(const ekiden_Results *results) {
  int64_t leg;
  if (!read_index(&leg) || !read_end()) return false;
  ekiden_ForecastOrRefusal forecast = ekiden_Results_forecast(results, leg);
  if (forecast.kind != ekiden_ForecastOrRefusal_ok) return refused(forecast.failed);
  printf("Forecast for leg %" PRId64 "%s: ", leg + 1,
         forecast.ok.is_complete ? "" : " (incomplete)");
  print_cutoff(forecast.ok.cutoff);
  puts("\n team  arrival   margin  pace");
  bool has_cutoff = forecast.ok.cutoff.kind != ekiden_ExpectedCutoff_no_cutoff;
  for (size_t i = 0; i < forecast.ok.rows.size; i++) {
    ekiden_ForecastRow row = forecast.ok.rows.data[i];
    printf("%5" PRId64 " %8s %8s  ", row.team + 1,
           row.arrival.is_some ? time_cell(row.arrival.value).text : "unknown",
           has_cutoff ? margin_or_unknown(row.margin).text : "-");
    print_pace(row.pace);
    putchar('\n');
  }
  ekiden_drop_Forecast(&forecast.ok);
  return true;
}

static bool show(void) {
  ekiden_Results results;
  ekiden_Book_results(&book, &results);
  bool is_good = skip_word("flags")       ? show_flags(&results)
                 : skip_word("legs")      ? show_legs(&results)
                 : skip_word("road")      ? show_ranking(&results, true)
                 : skip_word("standings") ? show_ranking(&results, false)
                 : skip_word("pace")      ? show_pace(&results)
                 : skip_word("forecast")  ? show_forecast(&results)
                                          : complain("there's no such thing to show");
  ekiden_drop_Results(&results);
  return is_good;
}

static bool run_command(void) {
  int64_t line;
  if (at_end()) return true;
  if (skip_word("race")) return open_book();
  if (!is_open) return complain("begin with: race TEAMS METERS...");
  if (skip_word("cutoff")) return set_cutoff();
  if (skip_word("plan")) return set_plan();
  if (skip_word("correct")) return read_index(&line) && write_entry(&line);
  if (skip_word("withdraw")) return withdraw();
  if (skip_word("shift")) return shift();
  if (skip_word("show")) return show();
  return write_entry(NULL);
}

int main(void) {
  char *command = NULL;
  size_t capacity = 0;
  bool is_all_good = true;
  ssize_t size;
  while ((size = getline(&command, &capacity, stdin)) >= 0) {
    rest = command;
    bool is_text = strlen(command) == (size_t)size || complain("the line has a zero byte");
    if (!is_text || !run_command()) is_all_good = false;
    if (fflush(stdout) != 0 || ferror(stdout)) break;
  }

  bool is_cut_short = ferror(stdout) || !feof(stdin);
  if (is_cut_short) perror(ferror(stdout) ? "can't write the results" : "can't read the commands");
  free(command);
  if (is_open) ekiden_drop_Book(&book);
  return is_cut_short ? 2 : is_all_good ? 0 : 1;
}
