#include "recorders.h"

// A backlog can overflow its recorder within a period, so its products need more than 64 bits.
typedef unsigned __int128 wide;

// A level is a share of capacity, in fixed point. One step is less than a block of any recorder.
#define LEVEL_BITS 32

typedef struct {
  const rec_recorder *recorders;
  size_t count;
  uint64_t *backlog;
} bank;

static uint64_t blocks_above(bank b, size_t r, wide level) {
  wide kept = (level * b.recorders[r].capacity) >> LEVEL_BITS;
  return b.backlog[r] > kept ? (uint64_t)(b.backlog[r] - kept) : 0;
}

// The first of the recorders that are fullest for their size.
static size_t fullest(bank b) {
  size_t best = 0;
  for (size_t r = 1; r < b.count; r++) {
    if ((wide)b.backlog[r] * b.recorders[best].capacity >
        (wide)b.backlog[best] * b.recorders[r].capacity) {
      best = r;
    }
  }
  return best;
}

// The lowest level that `budget` blocks can bring all the recorders down to.
static wide lowest_level(bank b, uint64_t budget) {
  wide low = 0, high = (wide)b.backlog[fullest(b)] << LEVEL_BITS;
  while (low < high) {
    wide middle = (low + high) / 2, needed = 0;
    for (size_t r = 0; r < b.count; r++) needed += blocks_above(b, r, middle);
    if (needed <= budget) high = middle;
    else low = middle + 1;
  }
  return low;
}

// Choosing block by block would take everything above some level before anything below it. So that
// part is taken at once, which leaves fewer choices to make than there are recorders.
static void send_period(bank b, uint64_t budget, uint32_t *sent) {
  wide level = lowest_level(b, budget);
  for (size_t r = 0; r < b.count; r++) {
    sent[r] = (uint32_t)blocks_above(b, r, level);
    b.backlog[r] -= sent[r];
    budget -= sent[r];
  }

  for (; budget > 0; budget--) {
    size_t r = fullest(b);
    if (b.backlog[r] == 0) return;
    b.backlog[r]--;
    sent[r]++;
  }
}

void rec_fullest_first(const rec_recorder *recorders, size_t recorder_count,
                       const rec_volumes *volumes, uint64_t *backlog, uint32_t *sent) {
  if (recorder_count == 0) return;

  bank b = {recorders, recorder_count, backlog};
  for (size_t r = 0; r < b.count; r++) backlog[r] = recorders[r].stored;

  for (size_t p = 0; p < volumes->period_count; p++) {
    for (size_t r = 0; r < b.count; r++) backlog[r] += volumes->recorded[p * b.count + r];
    send_period(b, volumes->downlink[p], &sent[p * b.count]);
    for (size_t r = 0; r < b.count; r++) {
      if (backlog[r] > recorders[r].capacity) backlog[r] = recorders[r].capacity;
    }
  }
}
