import ./exhaustive { ShortSample, best_possible, best_rank, rank_of }
import ./legacy { Legacy }
import ./replay { highest_fill, replay, total_lost }
import ./samples { Sample, crowded_timeline, timeline_of }

test "a window is shared so that the later peaks are level" {
  timeline = timeline_of([100, 200], [(60, [50, 50]), (0, [0, 80])])
  expect propose(timeline).schedule.sent == [[10, 50], [0, 0]]
}

test "loss is unavoidable only once two recorders have both needed the same window" {
  timeline = timeline_of([4, 4], [(3, [4, 4]), (0, [2, 0]), (0, [0, 2]), (9, [0, 0])])
  proposal = propose(timeline)
  expect proposal.evidence is :loss_periods(why_unavoidable, _, _)
    and why_unavoidable.marked.size == 3
  expect proposal.schedule.sent[0] == [2, 1]
}

test "a recorder that starts out fullest leaves the others room to favor the important one" {
  var timeline = timeline_of([10, 10, 10], [(15, [0, 6, 6]), (0, [0, 2, 2])], [9, 5, 1])
  timeline.recorders[0].stored = 9
  expect propose(timeline).schedule.sent[0] == [3, 6, 6]
}

test "fills that are printed alike are still told apart" {
  rows: List<(Blocks, List<Blocks>)> = [(3, [0, 1_000_000, 1_000_000]), (0, [each(9, 11), 0, 0])]
  timeline = timeline_of([10, 4_000_000_000, 4_000_000_001], rows, [1, 3, 2])
  expect propose(timeline).schedule.sent[0] == [0, 0, 3]
}

test "no schedule loses less, loses later or has a lower highest fill" (sample: ShortSample) {
  timeline = sample.timeline()
  best = best_possible(sample)
  Proposal { schedule, evidence, .. } = propose(timeline)
  accounts = replay(timeline, schedule)
  highest = highest_fill(timeline, accounts)
  expect total_lost(accounts) == best.lost
  expect F64(highest.blocks) / F64(highest.capacity) == best.highest_fill

  match evidence {
    :lowest_fill(_) => expect best.first_loss is none
    :loss_periods(why_unavoidable, _, _) => {
      p = why_unavoidable.marked.size - 1
      before = Timeline { ..timeline, periods: timeline.periods[..p] }
      expect best.first_loss == p
      if timeline.priorities().size == 1 {
        expect total_lost(replay(before, Schedule { sent: schedule.sent[..p] })) == 0
      }
    }
  }
}

fn expect_best_rank(timeline: Timeline) {
  expect rank_of(timeline, propose(timeline).schedule) == best_rank(timeline)
}

test "no schedule is better by the aims, taken in order" (sample: ShortSample) {
  expect_best_rank(sample.timeline())
}

test "nor is any when the recorders have to compete" {
  expect_best_rank(crowded_timeline(each(0..1000), width: 4, length: 5))
}

test "a window is only idle once every recorder is empty" (sample: Sample) {
  timeline = sample.timeline()
  sent = propose(timeline).schedule.sent
  for p, period in timeline.periods {
    accounts = replay(timeline.through(p), Schedule { sent: sent[..p + 1] })
    expect sent[p].sum() == period.downlink or accounts.all(account => account.stored == 0)
  }
}

test "the new plan never loses more than the old one, or has a higher peak" (sample: Sample) {
  timeline = sample.timeline()
  before = replay(timeline, Legacy.fullest_first(timeline))
  after = replay(timeline, propose(timeline).schedule)
  expect total_lost(after) <= total_lost(before)
  expect not highest_fill(timeline, before).is_below(highest_fill(timeline, after))
}
