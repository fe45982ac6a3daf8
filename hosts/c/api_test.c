// Tests the library through its C header.
#include "steptest.h"

#include <stdio.h>
#include <stdlib.h>

#define COUNT(array) (sizeof(array) / sizeof(array)[0])
#define CHECK(condition)                                               \
  do {                                                                 \
    if (!(condition)) {                                                \
      fprintf(stderr, "%s:%d: %s\n", __FILE__, __LINE__, #condition);  \
      exit(1);                                                         \
    }                                                                  \
  } while (0)

// inlet 0 --pipe 0-- 1 [valve 0] 2 --pipe 1-- 3
static steptest_Junction junctions[4] = {steptest_Junction_inlet};
static steptest_Pipe pipes[] = {
    {.from = 0, .to = 1, .street = 0, .length = 100, .night_use = 50, .is_protected = true},
    {.from = 2, .to = 3, .street = 1, .length = 100, .night_use = 50},
};
static steptest_Valve valves[] = {{.from = 1, .to = 2, .original = steptest_Position_open}};
static steptest_Street streets[] = {{.outage_limit = 0}, {.outage_limit = 1800}};
static const steptest_PipeMap map = {
    .junctions = {junctions, COUNT(junctions), 0},
    .pipes = {pipes, COUNT(pipes), 0},
    .valves = {valves, COUNT(valves), 0},
    .streets = {streets, COUNT(streets), 0},
};

static steptest_SessionOrBadStart begin(void) {
  steptest_Settings settings = steptest_usual_settings();
  return steptest_Session_new(&map, &settings);
}

// Reports a steady flow for the two minutes after `from`, and asks what to do then.
static steptest_Instruction after_steady(steptest_Session *session, int64_t from, int64_t flow) {
  for (int64_t now = from + 30; now <= from + 120; now += 30) {
    CHECK(steptest_Session_report_flow(session, now, flow).kind == steptest_NothingOrBadCall_ok);
  }

  steptest_InstructionOrBadCall next = steptest_Session_next(session, from + 120);
  CHECK(next.kind == steptest_InstructionOrBadCall_ok);
  return next.ok;
}

static void obey(steptest_Session *session, int64_t now, steptest_Order order) {
  CHECK(steptest_Session_report_turned(session, now, order.valve, order.position).kind ==
        steptest_NothingOrBadCall_ok);
}

static void a_bad_map_is_refused(void) {
  pipes[1].to = 4;
  steptest_SessionOrBadStart made = begin();
  CHECK(made.kind == steptest_SessionOrBadStart_failed);
  CHECK(made.failed.kind == steptest_BadStart_bad_map);
  CHECK(made.failed.bad_map.kind == steptest_BadMap_bad_pipe && made.failed.bad_map.bad_pipe == 1);
  pipes[1].to = 3;
}

static void the_closing_plan_reopens_a_valve(void) {
  steptest_SessionOrBadStart made = begin();
  CHECK(made.kind == steptest_SessionOrBadStart_ok);
  steptest_Session *session = &made.ok;

  steptest_NothingOrBadCall reply = steptest_Session_report_turned(session, 0, 1, steptest_Position_shut);
  CHECK(reply.kind == steptest_NothingOrBadCall_failed);
  CHECK(reply.failed == steptest_BadCall_unknown_valve);
  obey(session, 0, (steptest_Order){.valve = 0, .position = steptest_Position_shut});

  steptest_TurnList plan = steptest_Session_closing_plan(session);
  CHECK(plan.size == 1 && plan.data[0].valve == 0 && plan.data[0].position == steptest_Position_open);
  steptest_drop_TurnList(&plan);
  steptest_drop_Session(session);
}

static void one_step_finds_the_leak(void) {
  steptest_SessionOrBadStart made = begin();
  CHECK(made.kind == steptest_SessionOrBadStart_ok);
  steptest_Session *session = &made.ok;

  steptest_Instruction next = after_steady(session, 0, 1100);
  CHECK(next.kind == steptest_Instruction_turn && next.turn.position == steptest_Position_shut);
  obey(session, 200, next.turn);
  next = after_steady(session, 200, 50);
  CHECK(next.kind == steptest_Instruction_turn && next.turn.position == steptest_Position_open);
  obey(session, 400, next.turn);
  steptest_AreaList confirmed = steptest_Session_last_confirmed(session);
  CHECK(confirmed.size == 0);
  steptest_drop_AreaList(&confirmed);
  next = after_steady(session, 400, 1100);
  CHECK(next.kind == steptest_Instruction_done && next.done == steptest_Outcome_narrowed);

  steptest_AreaList areas = steptest_Session_suspects(session);
  CHECK(areas.size == 1 && areas.data[0].leak == 1000);
  CHECK(areas.data[0].pipes.size == 1 && areas.data[0].pipes.data[0] == 1);
  steptest_drop_AreaList(&areas);

  confirmed = steptest_Session_last_confirmed(session);
  CHECK(confirmed.size == 1 && confirmed.data[0].leak == 1000 && confirmed.data[0].was_isolated);
  CHECK(confirmed.data[0].pipes.size == 1 && confirmed.data[0].pipes.data[0] == 1);
  steptest_drop_AreaList(&confirmed);
  steptest_drop_Session(session);
}

static void a_part_way_valve_is_listed(void) {
  steptest_SessionOrBadStart made = begin();
  CHECK(made.kind == steptest_SessionOrBadStart_ok);
  steptest_Session *session = &made.ok;

  CHECK(steptest_Session_report_part_way(session, 0, 0).kind == steptest_NothingOrBadCall_ok);
  steptest_Instruction next = after_steady(session, 0, 1100);
  CHECK(next.kind == steptest_Instruction_done && next.done == steptest_Outcome_valve_part_way);

  steptest_IntList listed = steptest_Session_valves_out_of_place(session);
  CHECK(listed.size == 1 && listed.data[0] == 0);
  steptest_drop_IntList(&listed);
  steptest_drop_Session(session);
}

static void a_loss_within_the_margin_is_set_aside(void) {
  pipes[1].use_margin = 300;
  steptest_SessionOrBadStart made = begin();
  pipes[1].use_margin = 0;
  CHECK(made.kind == steptest_SessionOrBadStart_ok);
  steptest_Session *session = &made.ok;

  steptest_Instruction next = after_steady(session, 0, 60);
  CHECK(next.kind == steptest_Instruction_done && next.done == steptest_Outcome_within_margin);

  steptest_AreaList areas = steptest_Session_set_aside(session);
  CHECK(areas.size == 1 && areas.data[0].pipes.size == 2);
  CHECK(areas.data[0].leak == -40 && areas.data[0].margin == 300);
  steptest_drop_AreaList(&areas);
  steptest_drop_Session(session);
}

static void a_pause_puts_off_the_search(void) {
  steptest_SessionOrBadStart made = begin();
  CHECK(made.kind == steptest_SessionOrBadStart_ok);
  steptest_Session *session = &made.ok;

  steptest_NothingOrBadCall reply = steptest_Session_pause(session, 10, 9);
  CHECK(reply.kind == steptest_NothingOrBadCall_failed);
  CHECK(reply.failed == steptest_BadCall_time_out_of_range);
  CHECK(steptest_Session_pause(session, 0, 600).kind == steptest_NothingOrBadCall_ok);

  steptest_Instruction next = after_steady(session, 0, 3000);
  CHECK(next.kind == steptest_Instruction_wait && next.wait == 600);
  next = after_steady(session, 600, 1100);
  CHECK(next.kind == steptest_Instruction_turn && next.turn.due == 900);
  steptest_drop_Session(session);
}

int main(void) {
  a_bad_map_is_refused();
  the_closing_plan_reopens_a_valve();
  one_step_finds_the_leak();
  a_part_way_valve_is_listed();
  a_loss_within_the_margin_is_set_aside();
  a_pause_puts_off_the_search();
  return 0;
}
