#include <stdlib.h>
#include "recorders.h"

static int compare_times(const void *left, const void *right) {
  uint32_t a = *(const uint32_t *)left, b = *(const uint32_t *)right;
  return (a > b) - (a < b);
}

size_t rec_cut_periods(const rec_plan *plan, uint32_t *edges) {
  size_t count = 0;
  for (size_t i = 0; i < plan->observation_count; i++) {
    edges[count++] = plan->observations[i].span.start;
    edges[count++] = plan->observations[i].span.end;
  }
  for (size_t i = 0; i < plan->window_count; i++) {
    edges[count++] = plan->windows[i].start;
    edges[count++] = plan->windows[i].end;
  }
  if (count == 0) return 0;

  qsort(edges, count, sizeof *edges, compare_times);
  size_t last = 0;
  for (size_t i = 1; i < count; i++) {
    if (edges[i] != edges[last]) edges[++last] = edges[i];
  }
  return last;
}

static size_t first_period(const rec_volumes *volumes, rec_span span) {
  const uint32_t *edge =
      bsearch(&span.start, volumes->edges, volumes->period_count + 1, sizeof *edge, compare_times);
  return (size_t)(edge - volumes->edges);
}

// The blocks that an observation has finished by `time`. When it ends, its last block is padded.
static uint64_t blocks_by(rec_span span, uint32_t time, uint32_t block_bits) {
  uint64_t bits = (uint64_t)(time - span.start) * span.rate;
  bool is_padded = time == span.end && bits % block_bits != 0;
  return bits / block_bits + is_padded;
}

static bool count_recorded(const rec_plan *plan, rec_volumes *volumes) {
  uint64_t total = 0;
  for (size_t r = 0; r < plan->recorder_count; r++) {
    total += plan->recorders[r].stored;
    if (total > UINT32_MAX) return false;
  }

  for (size_t i = 0; i < plan->observation_count; i++) {
    rec_span span = plan->observations[i].span;
    total += blocks_by(span, span.end, plan->block_bits);
    if (total > UINT32_MAX) return false;

    for (size_t p = first_period(volumes, span); volumes->edges[p] < span.end; p++) {
      uint64_t before = blocks_by(span, volumes->edges[p], plan->block_bits);
      uint64_t after = blocks_by(span, volumes->edges[p + 1], plan->block_bits);
      size_t cell = p * plan->recorder_count + plan->observations[i].recorder;
      volumes->recorded[cell] += (uint32_t)(after - before);
    }
  }
  return true;
}

static bool count_downlink(const rec_plan *plan, rec_volumes *volumes) {
  for (size_t i = 0; i < plan->window_count; i++) {
    rec_span span = plan->windows[i];
    for (size_t p = first_period(volumes, span); volumes->edges[p] < span.end; p++) {
      // Spare bits aren't carried over, since the next period's blocks aren't recorded yet.
      uint64_t bits = (uint64_t)(volumes->edges[p + 1] - volumes->edges[p]) * span.rate;
      uint64_t blocks = bits / plan->block_bits;
      if (blocks > UINT32_MAX) return false;
      volumes->downlink[p] = (uint32_t)blocks;
    }
  }
  return true;
}

bool rec_count_volumes(const rec_plan *plan, rec_volumes *volumes) {
  return count_recorded(plan, volumes) && count_downlink(plan, volumes);
}
