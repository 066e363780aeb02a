// Calls every export from C, and frees all that it's given, so that a leak checker can watch.
#undef NDEBUG
#include <assert.h>
#include <stdio.h>
#include <stdlib.h>
#include "ekiden.h"

#define HAS(optional, expected) ((optional).is_some && (optional).value == (expected))

static ekiden_Book open_book(int32_t teams, const ekiden_Leg *legs, size_t leg_count) {
  ekiden_BookOrRefusal made =
      ekiden_Book_new(teams, (ekiden_LegSlice){legs, leg_count}, ekiden_usual_fastest_pace);
  assert(made.kind == ekiden_BookOrRefusal_ok);
  return made.ok;
}

static ekiden_Entry passing(int64_t team, int64_t leg, int32_t meters, int32_t clock) {
  ekiden_Passing time = {.team = team, .at = {.leg = leg, .meters = meters}, .clock = clock};
  return (ekiden_Entry){.kind = ekiden_Entry_passing, .passing = time};
}

static ekiden_Entry group_start(int64_t leg, int32_t clock, int64_t *teams, size_t count) {
  return (ekiden_Entry){.kind = ekiden_Entry_group_start,
                        .group_start = {.leg = leg, .clock = clock, .teams = {teams, count, 0}}};
}

static int64_t enter(ekiden_Book *book, ekiden_Entry entry) {
  ekiden_IntOrRefusal line = ekiden_Book_enter(book, &entry);
  assert(line.kind == ekiden_IntOrRefusal_ok);
  return line.ok;
}

static void test_group_start_and_correction(void) {
  ekiden_Leg legs[] = {{.meters = 5000}, {.meters = 5000}};
  ekiden_Book book = open_book(2, legs, 2);
  int64_t sent_off[] = {1};
  enter(&book, passing(0, 0, 5000, 900));
  enter(&book, group_start(1, 1000, sent_off, 1));
  sent_off[0] = 0;  // The book has its own copy.
  enter(&book, passing(1, 0, 5000, 1300));
  enter(&book, passing(1, 1, 5000, 1900));
  int64_t typo = enter(&book, passing(0, 1, 5000, 1000));

  ekiden_Results before, after;
  ekiden_Book_results(&book, &before);
  ekiden_Entry right = passing(0, 1, 5000, 2000);
  assert(ekiden_Book_correct(&book, typo, &right).ok == 5);
  assert(ekiden_Book_withdraw(&book, typo).failed == ekiden_Refusal_already_struck_out);
  ekiden_Book_results(&book, &after);

  ekiden_LineList history = ekiden_Book_history(&book);
  assert(history.size == 6 && history.data[typo].state.replaced_by == 5);
  ekiden_drop_LineList(&history);
  ekiden_drop_Book(&book);  // Results outlive their book, and don't follow its changes.

  ekiden_FlagList flags = ekiden_Results_flags(&before);
  assert(flags.size == 1 && flags.data[0].line == typo && HAS(flags.data[0].other_line, 0));
  assert(flags.data[0].problem == ekiden_Problem_too_fast);
  assert(ekiden_Problem_message(flags.data[0].problem).size > 0);
  ekiden_drop_FlagList(&flags);

  ekiden_Checkpoint finish = {.leg = 1, .meters = 5000};
  ekiden_Ranking road = ekiden_Results_road_order(&after, &finish).ok;
  ekiden_Ranking standings = ekiden_Results_standings(&after, &finish).ok;
  assert(road.rows.data[0].team == 1 && HAS(road.rows.data[0].places_gained, 1));
  assert(standings.rows.data[1].team == 1 && HAS(standings.rows.data[1].seconds, 2200));
  ekiden_drop_Ranking(&road);
  ekiden_drop_Ranking(&standings);
  ekiden_drop_Results(&before);
  ekiden_drop_Results(&after);
}

static void test_extreme_numbers(void) {
  ekiden_Leg legs[] = {{.meters = INT32_MAX}, {.meters = INT32_MAX}, {.meters = 1}};
  ekiden_Book book = open_book(2, legs, 3);
  ekiden_Entry bad = passing(INT64_MIN, 0, 1, 0);
  assert(ekiden_Book_enter(&book, &bad).failed == ekiden_Refusal_no_such_team);
  assert(ekiden_Book_withdraw(&book, INT64_MAX).failed == ekiden_Refusal_no_such_line);
  assert(ekiden_Refusal_message(ekiden_Refusal_no_such_line).size > 0);

  ekiden_Cutoff cutoff = {.kind = ekiden_Cutoff_behind_leader, .behind_leader = INT32_MAX};
  assert(ekiden_Book_set_cutoff(&book, 0, &cutoff).kind == ekiden_NothingOrRefusal_ok);
  int64_t sent_off[] = {0};
  enter(&book, passing(0, 0, INT32_MAX, INT32_MAX));
  enter(&book, passing(1, 0, INT32_MAX - 1, INT32_MAX));

  ekiden_Results results;
  ekiden_Book_results(&book, &results);
  ekiden_Pace pace = ekiden_Results_pace(&results, 1, 0).ok;
  assert(pace.kind == ekiden_Pace_needed && pace.needed.seconds_per_km == (INT32_MAX - 1LL) * 1000);
  ekiden_drop_Results(&results);

  int32_t soonest = (int32_t)((int64_t)INT32_MAX * ekiden_usual_fastest_pace / 1000);
  enter(&book, group_start(1, soonest, sent_off, 1));
  enter(&book, passing(0, 1, INT32_MAX, INT32_MAX));
  ekiden_Book_results(&book, &results);
  ekiden_LegResultList rows = ekiden_Results_legs(&results, 0).ok;
  assert(HAS(rows.data[1].total, 2LL * INT32_MAX - soonest) && !rows.data[2].total.is_some);
  ekiden_drop_LegResultList(&rows);
  ekiden_drop_Results(&results);
  ekiden_drop_Book(&book);
}

static void set_plan(ekiden_Book *book, ekiden_IntOrNone team, int64_t leg, int32_t seconds) {
  ekiden_I32OrNone plan = {.is_some = true, .value = seconds};
  assert(ekiden_Book_set_plan(book, team, leg, plan).kind == ekiden_NothingOrRefusal_ok);
}

static const ekiden_IntOrNone all_teams = {.is_some = false};

static void test_forecast_with_extreme_numbers(void) {
  ekiden_Cutoff cutoff = {.kind = ekiden_Cutoff_behind_leader, .behind_leader = INT32_MAX};
  ekiden_Leg legs[] = {{.meters = INT32_MAX, .cutoff = cutoff}, {.meters = 1}};
  ekiden_Book book = open_book(2, legs, 2);
  ekiden_I32OrNone absurd = {.is_some = true, .value = INT32_MIN};
  assert(ekiden_Book_set_plan(&book, all_teams, 0, absurd).failed == ekiden_Refusal_plan_too_fast);
  set_plan(&book, all_teams, 0, INT32_MAX);
  enter(&book, passing(1, 0, 1, INT32_MAX));

  ekiden_Results results;
  ekiden_Book_results(&book, &results);
  ekiden_drop_Book(&book);  // Results have their own copy of the plans.
  assert(ekiden_Results_forecast(&results, INT64_MAX).failed == ekiden_Refusal_no_such_leg);
  ekiden_Forecast forecast = ekiden_Results_forecast(&results, 0).ok;
  assert(forecast.cutoff.kind == ekiden_ExpectedCutoff_estimated);
  assert(forecast.cutoff.estimated == 2LL * INT32_MAX && !forecast.is_complete);
  assert(HAS(forecast.rows.data[0].margin, INT32_MAX) && !forecast.rows.data[1].arrival.is_some);
  ekiden_drop_Forecast(&forecast);
  ekiden_drop_Results(&results);
}

// Team 0 takes 1,000 s a leg. The others take 1,100 s, so each is sent off 50 s behind team 0.
static void test_huge_forecast(int32_t teams, int32_t leg_count) {
  ekiden_Leg *legs = calloc(leg_count, sizeof *legs);
  assert(legs);
  for (int leg = 0; leg < leg_count; leg++) {
    legs[leg].meters = 5000;
    if (leg < leg_count - 1) {
      legs[leg].cutoff = (ekiden_Cutoff){.kind = ekiden_Cutoff_behind_leader, .behind_leader = 50};
    }
  }

  ekiden_Book book = open_book(teams, legs, leg_count);
  free(legs);
  for (int leg = 0; leg < leg_count; leg++) {
    set_plan(&book, all_teams, leg, 1100);
    set_plan(&book, (ekiden_IntOrNone){.is_some = true, .value = 0}, leg, 1000);
  }

  ekiden_Results results;
  ekiden_Book_results(&book, &results);
  ekiden_Forecast forecast = ekiden_Results_forecast(&results, leg_count - 1).ok;
  assert(forecast.rows.size == (size_t)teams);
  for (int team = 0; team < teams; team++) {
    assert(HAS(forecast.rows.data[team].arrival, leg_count * 1000 + (team == 0 ? 0 : 150)));
  }
  ekiden_drop_Forecast(&forecast);
  ekiden_drop_Results(&results);
  ekiden_drop_Book(&book);
}

// Far more than a real race has: 2,000 teams, timed at each kilometer of ten 20 km legs. A team
// takes one second longer per leg than the one before it, and the slower ones are sent off.
static void test_huge_race(void) {
  enum { TEAMS = 2000, LEGS = 10, METERS = 20000, BEST = 3600, GAP = 1200 };
  ekiden_Leg legs[LEGS];
  for (int leg = 0; leg < LEGS; leg++) {
    legs[leg] = (ekiden_Leg){.meters = METERS};
    if (leg < LEGS - 1) {
      legs[leg].cutoff = (ekiden_Cutoff){.kind = ekiden_Cutoff_behind_leader, .behind_leader = GAP};
    }
  }

  ekiden_Book book = open_book(TEAMS, legs, LEGS);
  static int32_t arrivals[TEAMS];
  static int64_t sent_off[TEAMS];
  for (int leg = 0; leg < LEGS; leg++) {
    int32_t cutoff = arrivals[0] + GAP;
    size_t late = 0;
    for (int team = 0; team < TEAMS; team++) {
      int32_t start = arrivals[team] > cutoff ? cutoff : arrivals[team];
      if (arrivals[team] > cutoff) sent_off[late++] = team;
      for (int km = 1; km <= 20; km++) {
        enter(&book, passing(team, leg, km * 1000, start + (BEST + team) * km / 20));
      }
      arrivals[team] = start + BEST + team;
    }
    if (late > 0) enter(&book, group_start(leg, cutoff, sent_off, late));
  }

  ekiden_Results results;
  ekiden_Book_results(&book, &results);
  ekiden_Checkpoint finish = {.leg = LEGS - 1, .meters = METERS};
  ekiden_Ranking standings = ekiden_Results_standings(&results, &finish).ok;
  assert(standings.is_complete);
  for (int team = 0; team < TEAMS; team++) {
    ekiden_Row row = standings.rows.data[team];
    assert(row.team == team && HAS(row.place, team + 1) && HAS(row.seconds, LEGS * (BEST + team)));
  }
  ekiden_drop_Ranking(&standings);
  ekiden_drop_Results(&results);
  ekiden_drop_Book(&book);
}

// Every line of the book moves. All the teams but the first are sent off together.
static void test_huge_shift(void) {
  enum { TEAMS = 400000 };
  ekiden_Leg legs[] = {{.meters = 5000}, {.meters = 5000}};
  ekiden_Book book = open_book(TEAMS, legs, 2);
  static int64_t teams[TEAMS];
  for (int team = 0; team < TEAMS; team++) {
    teams[team] = team;
    enter(&book, passing(team, 0, 5000, 1000 + team));
  }
  enter(&book, group_start(1, 1000, teams + 1, TEAMS - 1));

  ekiden_Checkpoint exchange = {.leg = 0, .meters = 5000};
  int32_t most = INT32_MAX - (1000 + TEAMS - 1);
  assert(ekiden_Book_shift(&book, &exchange, most + 1).failed == ekiden_Refusal_past_clock_limit);
  assert(ekiden_Book_shift(&book, &exchange, INT32_MIN).failed == ekiden_Refusal_negative_time);
  assert(ekiden_Book_shift(&book, &exchange, most).ok == TEAMS + 1);
  assert(ekiden_Book_shift(&book, &exchange, 20 - most).ok == TEAMS + 1);

  ekiden_Results results;
  ekiden_Book_results(&book, &results);
  for (int team = 0; team < TEAMS; team++) {
    ekiden_LegResultList rows = ekiden_Results_legs(&results, team).ok;
    assert(HAS(rows.data[0].seconds, 1020 + team) && HAS(rows.data[1].start, 1020));
    ekiden_drop_LegResultList(&rows);
  }
  ekiden_drop_Results(&results);
  ekiden_drop_Book(&book);
}

int main(void) {
  test_group_start_and_correction();
  test_extreme_numbers();
  test_forecast_with_extreme_numbers();
  test_huge_forecast(200000, 10);
  test_huge_forecast(10, 200000);
  test_huge_race();
  test_huge_shift();
  puts("The C interface works.");
}
