// Turns an observation plan into data volumes, and plans the downlink by the fullest-first rule.
//
// Times are in seconds, rates in bits a second, and volumes in blocks. The caller allocates every
// array. A table has a row for each period, and a column for each recorder.
#ifndef RECORDERS_H
#define RECORDERS_H

#include <stdbool.h>
#include <stddef.h>
#include <stdint.h>

typedef struct { uint32_t capacity, stored; } rec_recorder;  // stored <= capacity, and capacity > 0
typedef struct { uint32_t start, end, rate; } rec_span;      // start < end
typedef struct { size_t recorder; rec_span span; } rec_observation;

typedef struct {
  uint32_t block_bits;
  const rec_recorder *recorders;
  size_t recorder_count;
  const rec_observation *observations;
  size_t observation_count;
  const rec_span *windows;  // They can be in any order, but mustn't overlap.
  size_t window_count;
} rec_plan;

typedef struct {
  size_t period_count;
  uint32_t *edges;     // Period p runs from edges[p] to edges[p + 1].
  uint32_t *downlink;  // What each period can send.
  uint32_t *recorded;  // A table of what each recorder receives.
} rec_volumes;

// Cuts time wherever an observation or a window starts or ends, and returns the number of periods.
// `edges` needs room for two times for each observation and each window.
size_t rec_cut_periods(const rec_plan *plan, uint32_t *edges);

// Fills in `downlink` and `recorded`, which must be zero at first. Returns false if the plan's
// blocks in all, or one period's downlink, can't be counted in 32 bits.
bool rec_count_volumes(const rec_plan *plan, rec_volumes *volumes);

// Fills in the table `sent`, taking each block from the recorder that's fullest for its size.
// `backlog` is working space, with an item for each recorder. The edges aren't used.
void rec_fullest_first(const rec_recorder *recorders, size_t recorder_count,
                       const rec_volumes *volumes, uint64_t *backlog, uint32_t *sent);

#endif
