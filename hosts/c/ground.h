// A simulated district with one leak, which stands in for the real pipes and meter.
#ifndef GROUND_H
#define GROUND_H

#include "steptest.h"

#include <stdio.h>
#include <stdlib.h>

typedef struct {
  const steptest_PipeMap *map;
  int64_t leaking_pipe, leak;
  steptest_Position *positions;
  bool *is_wet;  // for each pipe
  int64_t flow;
  int64_t moved_at, surge;
} Ground;

static void *allocate(size_t count, size_t size) {
  void *memory = calloc(count + 1, size);
  if (!memory) {
    fputs("out of memory\n", stderr);
    exit(1);
  }
  return memory;
}

static int64_t root_of(int64_t *parents, int64_t junction) {
  while (parents[junction] != junction) {
    parents[junction] = parents[parents[junction]];
    junction = parents[junction];
  }
  return junction;
}

static void join(int64_t *parents, int64_t a, int64_t b) {
  int64_t root = root_of(parents, a);
  parents[root] = root_of(parents, b);
}

// Works out which pipes have water, and how much they draw.
static void ground_update(Ground *ground) {
  const steptest_PipeMap *map = ground->map;
  int64_t mains = (int64_t)map->junctions.size;
  int64_t *parents = allocate(map->junctions.size + 1, sizeof *parents);
  for (int64_t j = 0; j <= mains; j++) parents[j] = j;
  for (int64_t j = 0; j < mains; j++) {
    if (map->junctions.data[j] != steptest_Junction_plain) join(parents, j, mains);
  }
  for (size_t p = 0; p < map->pipes.size; p++) join(parents, map->pipes.data[p].from, map->pipes.data[p].to);
  for (size_t v = 0; v < map->valves.size; v++) {
    const steptest_Valve *valve = &map->valves.data[v];
    if (ground->positions[v] == steptest_Position_open) join(parents, valve->from, valve->to);
  }

  ground->flow = 0;
  for (size_t p = 0; p < map->pipes.size; p++) {
    ground->is_wet[p] = root_of(parents, map->pipes.data[p].from) == root_of(parents, mains);
    if (ground->is_wet[p]) ground->flow += map->pipes.data[p].night_use;
  }
  if (ground->is_wet[ground->leaking_pipe]) ground->flow += ground->leak;
  free(parents);
}

static Ground ground_new(const steptest_PipeMap *map, int64_t leaking_pipe, int64_t leak) {
  Ground ground = {.map = map, .leaking_pipe = leaking_pipe, .leak = leak};
  ground.positions = allocate(map->valves.size, sizeof *ground.positions);
  ground.is_wet = allocate(map->pipes.size, sizeof *ground.is_wet);
  for (size_t v = 0; v < map->valves.size; v++) ground.positions[v] = map->valves.data[v].original;
  ground_update(&ground);
  return ground;
}

static void ground_turn(Ground *ground, int64_t now, int64_t valve, steptest_Position position) {
  int64_t before = ground->flow;
  ground->positions[valve] = position;
  ground_update(ground);
  ground->moved_at = now;
  ground->surge = before - ground->flow;
}

// The reading is a little noisy, and lags a valve's turn by a gap that halves every ten seconds.
static int64_t ground_meter(const Ground *ground, int64_t now) {
  int64_t halvings = (now - ground->moved_at) / 10;
  int64_t lag = halvings < 40 ? ground->surge / ((int64_t)1 << halvings) : 0;
  return ground->flow + lag + now * 7919 % 31 - 15;
}

static void ground_free(Ground *ground) {
  free(ground->positions);
  free(ground->is_wet);
}

#endif
