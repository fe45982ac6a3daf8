// Runs whole nights on square grids of streets, and prints how long the slowest calls took.
// Its arguments are the number of streets along a side, and the same for the slowest night, which has
// pauses and long limits.
#include "ground.h"

#include <inttypes.h>
#include <time.h>

static void check(bool holds, const char *rule) {
  if (holds) return;
  fprintf(stderr, "broken: %s\n", rule);
  exit(1);
}

// Each street is one pipe, with a valve to the street east of it, and some with one to the south.
static steptest_PipeMap grid(size_t side, size_t cross_street_every, int64_t outage_limit) {
  size_t count = side * side;
  steptest_PipeMap map = {
      .junctions = {allocate(2 * count, sizeof(steptest_Junction)), 2 * count, 0},
      .pipes = {allocate(count, sizeof(steptest_Pipe)), count, 0},
      .valves = {allocate(2 * count, sizeof(steptest_Valve)), 0, 0},
      .streets = {allocate(count, sizeof(steptest_Street)), count, 0},
  };
  map.junctions.data[0] = steptest_Junction_inlet;
  for (size_t s = 0; s < count; s++) {
    map.streets.data[s].outage_limit = outage_limit;
    map.pipes.data[s] = (steptest_Pipe){.from = 2 * s, .to = 2 * s + 1, .street = s, .length = 100, .night_use = 20};
    // The leak is in the southern half. On the only way to a protected customer, it couldn't be narrowed.
    map.pipes.data[s].is_protected = s < count / 2 && s % 499 == 7;
    if (s % side + 1 < side) {
      map.valves.data[map.valves.size++] = (steptest_Valve){.from = 2 * s + 1, .to = 2 * (s + 1)};
    }
    if (s + side < count && s % side % cross_street_every == 0) {
      map.valves.data[map.valves.size++] = (steptest_Valve){.from = 2 * s, .to = 2 * (s + side)};
    }
  }
  return map;
}

// Spreads a margin evenly over the district.
static steptest_PipeMap with_margin(steptest_PipeMap map, size_t margin) {
  for (size_t i = 0; i < margin; i++) map.pipes.data[i * map.pipes.size / margin].use_margin++;
  return map;
}

static void free_map(steptest_PipeMap map) {
  free(map.junctions.data);
  free(map.pipes.data);
  free(map.valves.data);
  free(map.streets.data);
}

// Returns how many pipes are still suspect at the end. Any `draw` runs for 20 minutes, about once an
// hour, and the search is paused for it.
static size_t run(const char *title, steptest_PipeMap map, bool repeats_steps, int64_t draw) {
  steptest_Settings settings = steptest_usual_settings();
  settings.repeats_steps = repeats_steps;
  steptest_SessionOrBadStart made = steptest_Session_new(&map, &settings);
  check(made.kind == steptest_SessionOrBadStart_ok, "the map is accepted");
  steptest_Session *session = &made.ok;
  Ground ground = ground_new(&map, map.pipes.size * 5 / 8 + 3, 1400);
  int64_t *seconds_dry = allocate(map.pipes.size, sizeof *seconds_dry);

  int64_t now = 0, turns = 0, draw_ends = 0;
  clock_t slowest = 0, slowest_while_shut = 0;
  for (int64_t shut_count = 0;;) {
    if (draw > 0 && now >= draw_ends + 2400) {
      draw_ends = now + 1200;
      check(steptest_Session_pause(session, now, draw_ends).kind == steptest_NothingOrBadCall_ok, "a pause is accepted");
    }

    clock_t start = clock();
    steptest_InstructionOrBadCall next = steptest_Session_next(session, now);
    clock_t took = clock() - start;
    if (took > slowest) slowest = took;
    if (shut_count > 0 && took > slowest_while_shut) slowest_while_shut = took;
    check(next.kind == steptest_InstructionOrBadCall_ok, "the time is accepted");
    if (next.ok.kind == steptest_Instruction_done) break;

    bool is_turn = next.ok.kind == steptest_Instruction_turn;
    int64_t later = is_turn ? next.ok.turn.due : now + 30 < next.ok.wait ? now + 30 : next.ok.wait;
    for (size_t p = 0; p < map.pipes.size; p++) {
      check(ground.is_wet[p] || !map.pipes.data[p].is_protected, "a protected customer has water");
      if (!ground.is_wet[p]) seconds_dry[p] += later - now;
      check(seconds_dry[p] <= map.streets.data[p].outage_limit, "a street is within its limit");
    }

    now = later;
    if (is_turn) {
      steptest_Order order = next.ok.turn;
      ground_turn(&ground, now, order.valve, order.position);
      steptest_Session_report_turned(session, now, order.valve, order.position);
      shut_count += order.position == steptest_Position_shut ? 1 : -1;
      turns++;
    } else {
      steptest_Session_report_flow(session, now, ground_meter(&ground, now) + (now < draw_ends ? draw : 0));
    }
  }

  for (size_t v = 0; v < map.valves.size; v++) check(ground.positions[v] == steptest_Position_open, "a valve is back");
  steptest_AreaList areas = steptest_Session_suspects(session);
  check(areas.size == 1, "there's one suspect area");
  size_t suspects = areas.data[0].pipes.size;
  bool has_leak = false;
  for (size_t i = 0; i < suspects; i++) has_leak |= areas.data[0].pipes.data[i] == ground.leaking_pipe;
  check(has_leak, "the leak is among the suspects");
  printf("%s: %zu pipes to %zu in %" PRId64 " turns. Slowest call %.3f s, or %.3f s with a valve shut.\n", title,
         map.pipes.size, suspects, turns, (double)slowest / CLOCKS_PER_SEC, (double)slowest_while_shut / CLOCKS_PER_SEC);

  steptest_drop_AreaList(&areas);
  steptest_drop_Session(session);
  ground_free(&ground);
  free(seconds_dry);
  free_map(map);
  return suspects;
}

// The crew shuts the first six valves, which include both of the inlet's. That's the most for which
// every order of reopening is compared.
static void reopen_six(steptest_PipeMap map) {
  steptest_Settings settings = steptest_usual_settings();
  steptest_SessionOrBadStart made = steptest_Session_new(&map, &settings);
  check(made.kind == steptest_SessionOrBadStart_ok, "the map is accepted");
  steptest_Session *session = &made.ok;
  for (int64_t v = 0; v < 6; v++) steptest_Session_report_turned(session, 0, v, steptest_Position_shut);

  clock_t start = clock();
  steptest_InstructionOrBadCall next = steptest_Session_next(session, 0);
  printf("six wrong valves: %.3f s to choose their order.\n", (double)(clock() - start) / CLOCKS_PER_SEC);
  check(next.kind == steptest_InstructionOrBadCall_ok && next.ok.kind == steptest_Instruction_turn, "a turn is ordered");
  steptest_Session_report_turned(session, next.ok.turn.due, next.ok.turn.valve, next.ok.turn.position);
  steptest_IntList dry = steptest_Session_isolated_pipes(session);
  for (size_t i = 0; i < dry.size; i++) {
    check(!map.pipes.data[dry.data[i]].is_protected, "one turn gives the protected customers water");
  }

  steptest_drop_IntList(&dry);
  steptest_drop_Session(session);
  free_map(map);
}

int main(int argc, char **argv) {
  size_t side = argc == 3 ? strtoul(argv[1], NULL, 10) : 0;
  size_t paused_side = argc == 3 ? strtoul(argv[2], NULL, 10) : 0;
  check(10 <= paused_side && paused_side <= side && side <= 1000, "usage: large_test SIDE PAUSED_SIDE, from 10 to 1000");
  check(run("branches", grid(side, side, 4 * 3600), false, 0) == 1, "one pipe is left on a branched map");
  check(run("repeated steps", grid(side, side, 8 * 3600), true, 0) == 1, "one pipe is left if steps are repeated");
  check(run("loops", grid(side, 4, 100 * 3600), false, 0) == 1, "one pipe is left on a looped map");
  check(run("margins", with_margin(grid(side, 4, 100 * 3600), 500), false, 0) == 1, "one pipe is left with margins");
  // The leak is under twice this margin, so undecided steps may end the search.
  run("wide margins", with_margin(grid(side, 4, 100 * 3600), 1000), false, 0);
  run("short limits", grid(side, 4, 3600), false, 0);
  // The largest steps take longer to reopen than the time between pauses, so they're dropped and taken
  // again until their streets have no time left.
  check(run("pauses", grid(paused_side, 4, 100 * 3600), false, 1400) == 1, "one pipe is left with pauses");
  run("pauses and short limits", grid(side, 4, 3600), false, 1400);
  // This is the planner's worst case, since it tries every street before it gives up.
  check(run("no step", grid(side, 1, 600), false, 0) == side * side, "no step is taken without time for it");
  reopen_six(grid(side, 4, 3600));
  return 0;
}
