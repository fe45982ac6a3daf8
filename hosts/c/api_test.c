// Tests the library through its C header.
#include "steptest.h"

#include <stdio.h>
#include <stdlib.h>

#define COUNT(array) (sizeof(array) / sizeof(array)[0])
#define CHECK(condition)                                               \
  do {                                                                 \
    if (!(condition)) {                                                \
      fprintf(stderr, "%s:%d: %s\n", __FILE__, __LINE__, #condition);  \
      exit(1);                                                         \
    }                                                                  \
  } while (0)

// inlet 0 --pipe 0-- 1 [valve 0] 2 --pipe 1-- 3
static steptest_Junction junctions[4] = {steptest_Junction_inlet};
static steptest_Pipe pipes[] = {
    {.from = 0, .to = 1, .street = 0, .length = 100, .night_use = 50, .is_protected = true},
    {.from = 2, .to = 3, .street = 1, .length = 100, .night_use = 50},
};
static steptest_Valve valves[] = {{.from = 1, .to = 2, .original = steptest_Position_open}};
static steptest_Street streets[] = {{.outage_limit = 0}, {.outage_limit = 1800}};
static const steptest_PipeMap map = {
    .junctions = {junctions, COUNT(junctions), 0},
    .pipes = {pipes, COUNT(pipes), 0},
    .valves = {valves, COUNT(valves), 0},
    .streets = {streets, COUNT(streets), 0},
};

static steptest_Session begin(void) {
  steptest_SessionOrBadMap made = steptest_Session_new(&map);
  CHECK(made.kind == steptest_SessionOrBadMap_ok);
  return made.ok;
}

static void a_bad_map_is_refused(void) {
  pipes[1].to = 4;
  steptest_SessionOrBadMap made = steptest_Session_new(&map);
  CHECK(made.kind == steptest_SessionOrBadMap_failed);
  CHECK(made.failed.kind == steptest_BadMap_bad_pipe && made.failed.bad_pipe == 1);
  pipes[1].to = 3;
}

static void the_closing_plan_reopens_a_valve(void) {
  steptest_Session session = begin();
  steptest_NothingOrBadCall reply = steptest_Session_report_turned(&session, 1, steptest_Position_shut);
  CHECK(reply.kind == steptest_NothingOrBadCall_failed && reply.failed == steptest_BadCall_unknown_valve);
  reply = steptest_Session_report_turned(&session, 0, steptest_Position_shut);
  CHECK(reply.kind == steptest_NothingOrBadCall_ok);

  steptest_TurnList plan = steptest_Session_closing_plan(&session);
  CHECK(plan.size == 1 && plan.data[0].valve == 0 && plan.data[0].position == steptest_Position_open);
  steptest_drop_TurnList(&plan);
  steptest_drop_Session(&session);
}

int main(void) {
  a_bad_map_is_refused();
  the_closing_plan_reopens_a_valve();
  return 0;
}
