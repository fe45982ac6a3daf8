// One night in a simulated village. To make it real, replace ground.h with your meter link, your
// clock and your crew. Give it a pipe's number, from 0 to 7, to move the leak.
//
//   meter                                                                        next district
//     |                                                                               |
//   High Street --V0-- Mill Lane --V1-- Church Road --V5-- Orchard Way --V6-- Pond Close --V8 (shut)
//     |                                    |
//     V3                                   V2
//     |                                    |
//   Station Road --------V4---------- Park Avenue --V7-- Clinic Drive (protected)
#include "ground.h"

#include <inttypes.h>

#define COUNT(array) (sizeof(array) / sizeof(array)[0])

static const char *const street_names[] = {
    "High Street",  "Mill Lane",   "Church Road", "Park Avenue",
    "Station Road", "Orchard Way", "Pond Close",  "Clinic Drive",
};
static steptest_Street streets[] = {{0}, {3600}, {3600}, {3600}, {3600}, {3600}, {2700}, {3600}};
static steptest_Junction junctions[17] = {[0] = steptest_Junction_inlet, [16] = steptest_Junction_boundary};
static steptest_Pipe pipes[] = {
    {.from = 0, .to = 1, .street = 0, .length = 250, .night_use = 120},
    {.from = 2, .to = 3, .street = 1, .length = 300, .night_use = 80},
    {.from = 4, .to = 5, .street = 2, .length = 220, .night_use = 60},
    {.from = 6, .to = 7, .street = 3, .length = 280, .night_use = 90},
    {.from = 8, .to = 9, .street = 4, .length = 340, .night_use = 400},
    {.from = 10, .to = 11, .street = 5, .length = 260, .night_use = 70},
    {.from = 12, .to = 13, .street = 6, .length = 180, .night_use = 30},
    {.from = 14, .to = 15, .street = 7, .length = 90, .night_use = 150, .is_protected = true},
};
static steptest_Valve valves[] = {
    {.from = 1, .to = 2, .original = steptest_Position_open},
    {.from = 3, .to = 4, .original = steptest_Position_open},
    {.from = 5, .to = 7, .original = steptest_Position_open},
    {.from = 1, .to = 8, .original = steptest_Position_open},
    {.from = 9, .to = 6, .original = steptest_Position_open},
    {.from = 5, .to = 10, .original = steptest_Position_open},
    {.from = 11, .to = 12, .original = steptest_Position_open},
    {.from = 7, .to = 14, .original = steptest_Position_open},
    {.from = 13, .to = 16, .original = steptest_Position_shut},
};
static const steptest_PipeMap map = {
    .junctions = {junctions, COUNT(junctions), 0},
    .pipes = {pipes, COUNT(pipes), 0},
    .valves = {valves, COUNT(valves), 0},
    .streets = {streets, COUNT(streets), 0},
};

enum { seized_valve = 1, crew_seconds = 120, reading_seconds = 10 };

static const char *const outcomes[] = {
    [steptest_Outcome_narrowed] = "no safe step would narrow it further",
    [steptest_Outcome_no_leak] = "there's no leak to find",
    [steptest_Outcome_inconclusive] = "three steps in a row showed nothing, the loss faded away, or use fell",
    [steptest_Outcome_flow_too_low] = "the meter shows less than the expected night use",
    [steptest_Outcome_stopped] = "it was stopped",
    [steptest_Outcome_supply_lost] = "A STUCK VALVE HAS LEFT A STREET WITHOUT WATER",
    [steptest_Outcome_boundary_open] = "a boundary valve won't shut",
    [steptest_Outcome_valve_part_way] = "a valve is jammed part way",
    [steptest_Outcome_within_margin] = "the loss may only be an error in night use",
};

// This program's calls are always in range, so a refusal is a bug in it.
static void accepted(steptest_NothingOrBadCall reply) {
  if (reply.kind != steptest_NothingOrBadCall_ok) abort();
}

static void print_time(int64_t now) { printf("%02" PRId64 ":%02" PRId64 "  ", 1 + now / 3600, now / 60 % 60); }

static void print_streets(steptest_IntList list) {
  for (size_t i = 0; i < list.size; i++) printf("%s%s", i ? ", " : "", street_names[pipes[list.data[i]].street]);
  putchar('\n');
}

// Prints a list of areas, and frees it.
static void print_areas(const char *title, steptest_AreaList areas) {
  for (size_t i = 0; i < areas.size; i++) {
    printf("       %s, losing %" PRId64, title, areas.data[i].leak);
    if (areas.data[i].margin > 0) printf(" +/- %" PRId64, areas.data[i].margin);
    printf(" l/h: ");
    print_streets(areas.data[i].pipes);
  }
  steptest_drop_AreaList(&areas);
}

// Has the crew carry out an order, and returns the time at which it reported.
static int64_t send_crew(steptest_Session *session, Ground *ground, int64_t now, steptest_Order order) {
  print_time(now);
  printf("%s V%" PRId64 "\n", order.position == steptest_Position_shut ? "Shut" : "Open", order.valve);
  now += crew_seconds;
  if (order.valve == seized_valve) {
    puts("       It's stuck");
    accepted(steptest_Session_report_stuck(session, now, order.valve, ground->positions[order.valve]));
    return now;
  }

  ground_turn(ground, now, order.valve, order.position);
  accepted(steptest_Session_report_turned(session, now, order.valve, order.position));
  steptest_IntList dry = steptest_Session_isolated_pipes(session);
  if (dry.size > 0) {
    printf("       Off: ");
    print_streets(dry);
  }
  steptest_drop_IntList(&dry);
  return now;
}

static void run(steptest_Session *session, Ground *ground) {
  int64_t now = 0;
  for (;;) {
    steptest_InstructionOrBadCall next = steptest_Session_next(session, now);
    if (next.kind != steptest_InstructionOrBadCall_ok) abort();

    switch (next.ok.kind) {
    case steptest_Instruction_turn: {
      steptest_IntList moved = steptest_Session_valves_out_of_place(session);
      if (moved.size == 0) print_areas("Suspect", steptest_Session_suspects(session));  // A step is beginning.
      steptest_drop_IntList(&moved);
      now = send_crew(session, ground, now, next.ok.turn);
      break;
    }
    case steptest_Instruction_wait:
      // Wake for the next reading, or when the library asked, whichever comes first.
      now = now + reading_seconds < next.ok.wait ? now + reading_seconds : next.ok.wait;
      accepted(steptest_Session_report_flow(session, now, ground_meter(ground, now)));
      break;
    case steptest_Instruction_done:
      print_time(now);
      printf("Done: %s\n", outcomes[next.ok.done]);
      print_areas("Suspect", steptest_Session_suspects(session));
      print_areas("Set aside", steptest_Session_set_aside(session));
      return;
    }
  }
}

int main(int argc, char **argv) {
  if (argc > 2 || (argc == 2 && (argv[1][0] < '0' || argv[1][0] > '7' || argv[1][1]))) {
    fputs("usage: demo [the leaking pipe, from 0 to 7]\n", stderr);
    return 2;
  }

  steptest_Settings settings = steptest_usual_settings();
  steptest_SessionOrBadStart made = steptest_Session_new(&map, &settings);
  if (made.kind != steptest_SessionOrBadStart_ok) {
    fputs("the map or the settings were refused\n", stderr);
    return 1;
  }

  Ground ground = ground_new(&map, argc == 2 ? argv[1][0] - '0' : 5, 1400);
  run(&made.ok, &ground);
  ground_free(&ground);
  steptest_drop_Session(&made.ok);
  return 0;
}
