// The C side of legacy.stet, which copies values to and from the old module's arrays.
// files: legacy
// cc: -Ilegacy legacy/volumes.c legacy/fullest_first.c
#include "recorders.h"
#include "stet.h"

// The array is zeroed, and is freed when the call ends.
#define NEW_ARRAY(type, count) ((type *)stet_allocate((count) * sizeof(type)))

static rec_span to_span(Span span) { return (rec_span){span.start, span.end, span.rate}; }

static rec_recorder *to_recorders(RecorderList list) {
  rec_recorder *recorders = NEW_ARRAY(rec_recorder, list.size);
  for (size_t i = 0; i < list.size; i++) {
    recorders[i] = (rec_recorder){(uint32_t)list.data[i].capacity, (uint32_t)list.data[i].stored};
  }
  return recorders;
}

static rec_observation *to_observations(ObservationList list) {
  rec_observation *observations = NEW_ARRAY(rec_observation, list.size);
  for (size_t i = 0; i < list.size; i++) {
    observations[i] = (rec_observation){(size_t)list.data[i].recorder, to_span(list.data[i].span)};
  }
  return observations;
}

static rec_span *to_windows(SpanList list) {
  rec_span *windows = NEW_ARRAY(rec_span, list.size);
  for (size_t i = 0; i < list.size; i++) windows[i] = to_span(list.data[i]);
  return windows;
}

static IntList from_row(const uint32_t *table, size_t row, size_t width) {
  IntList list = {NEW_ARRAY(int64_t, width), width};
  for (size_t i = 0; i < width; i++) list.data[i] = table[row * width + i];
  return list;
}

static StetOutcome legacy_volumes(uint32_t block_bits, RecorderList recorders,
                                  ObservationList observations, SpanList windows,
                                  StetOutcome ok(PeriodList result)) {
  rec_plan plan = {
      .block_bits = block_bits,
      .recorders = to_recorders(recorders),
      .recorder_count = recorders.size,
      .observations = to_observations(observations),
      .observation_count = observations.size,
      .windows = to_windows(windows),
      .window_count = windows.size,
  };

  rec_volumes volumes = {.edges = NEW_ARRAY(uint32_t, 2 * (observations.size + windows.size))};
  volumes.period_count = rec_cut_periods(&plan, volumes.edges);
  volumes.downlink = NEW_ARRAY(uint32_t, volumes.period_count);
  volumes.recorded = NEW_ARRAY(uint32_t, volumes.period_count * recorders.size);
  if (!rec_count_volumes(&plan, &volumes)) return fail_with_TooManyBlocks((TooManyBlocks){});

  PeriodList periods = {NEW_ARRAY(Period, volumes.period_count), volumes.period_count};
  for (size_t p = 0; p < periods.size; p++) {
    periods.data[p] = (Period){
        .start = volumes.edges[p],
        .end = volumes.edges[p + 1],
        .downlink = volumes.downlink[p],
        .recorded = from_row(volumes.recorded, p, recorders.size),
    };
  }
  return ok(periods);
}

static Schedule legacy_fullest_first(Timeline timeline) {
  size_t width = timeline.recorders.size, height = timeline.periods.size;
  rec_volumes volumes = {
      .period_count = height,
      .downlink = NEW_ARRAY(uint32_t, height),
      .recorded = NEW_ARRAY(uint32_t, height * width),
  };
  for (size_t p = 0; p < height; p++) {
    Period period = timeline.periods.data[p];
    volumes.downlink[p] = (uint32_t)period.downlink;
    for (size_t r = 0; r < width; r++) {
      volumes.recorded[p * width + r] = (uint32_t)period.recorded.data[r];
    }
  }

  uint64_t *backlog = NEW_ARRAY(uint64_t, width);
  uint32_t *sent = NEW_ARRAY(uint32_t, height * width);
  rec_fullest_first(to_recorders(timeline.recorders), width, &volumes, backlog, sent);

  Schedule schedule = {0};
  for (size_t p = 0; p < height; p++) stet_push(&schedule.sent, from_row(sent, p, width));
  return schedule;
}
