// Checks the planner's evidence, so that nothing else has to trust the planner or the flow solver.
import ./aims {
  has_lowest_fills, least_sums_meet_first_aim, rivals_lose_by, saves_important_blocks,
}
import ./bottleneck { Bottleneck, excess_is_lost, keeps_within }
import ./fill { Fill }
import ./planner { Proposal }
import ./priority_checks { has_least_fills, has_least_losses, rules_out_rivals }
import ./replay { Account, are_accounts_of, highest_fill, replay, total_lost }
import ./rules {
  all_lose, all_reach, has_lowest_fill, is_lossless, is_possible, loss_only_grows, lost_by, reaches,
  stored_after, survives, total_lost_by,
}
import ./timeline { Schedule, Timeline }

// A schedule that no other beats.
pub data BestPlan { schedule: Schedule, accounts: List<Account>, loss: LossPeriods? }

pub data LossPeriods {
  unavoidable: Size,  // The first that no schedule gets through without loss.
  first: Size,        // The first in which this one loses.
}

pub spec fn is_best(plan: BestPlan, timeline: Timeline) -> Bool {
  end = timeline.periods.size
  lost = total_lost_by(timeline, plan.schedule, end)
  is_verdict_true = if plan.loss is some(loss) {
    loss.first <= loss.unavoidable < end
      and all_lose(timeline, 1, loss.unavoidable + 1)
      and (any other: Schedule { survives(timeline, other, loss.unavoidable) })
      and survives(timeline, plan.schedule, loss.first)
      and rivals_lose_by(timeline, plan.schedule, loss.first)
      and (loss.first == loss.unavoidable or timeline.has_mixed_priorities())
  } else {
    lost == 0 and has_lowest_fill(timeline, plan.schedule)
  }

  is_possible(timeline, plan.schedule)
    and are_accounts_of(plan.accounts, timeline, plan.schedule)
    and all_lose(timeline, lost, end)
    and saves_important_blocks(timeline, plan.schedule)
    and is_verdict_true
    and has_lowest_fills(timeline, plan.schedule, plan.loss?.first else end)
}

pub proof fn verdict_matches_accounts(plan: BestPlan, timeline: Timeline) {
  require is_best(plan, timeline)
  claim (plan.loss is none) == (plan.accounts.sum(account => account.lost) == 0)

  if plan.loss is some(loss) {
    loss_only_grows(timeline, plan.schedule, loss.unavoidable + 1, timeline.periods.size)
  }
}

// Returns none unless the schedule can be carried out and the evidence shows that it's the best.
pub fn verify(timeline: Timeline, proposal: Proposal) -> BestPlan? {
  claim if result is some(plan) { is_best(plan, timeline) }

  Proposal { schedule, evidence, reasons } = proposal
  accounts = replay(timeline, schedule) catch _ { return none }
  if not has_least_losses(timeline, schedule, accounts, reasons) { return none }
  proof least_sums_meet_first_aim(timeline, schedule)

  match evidence {
    :lowest_fill(bottleneck) => {
      if total_lost(accounts) > 0 { return none }
      highest = highest_fill(timeline, accounts)
      if not must_reach(timeline, highest, bottleneck) { return none }
      end = timeline.periods.size
      if not has_least_fills(timeline, schedule, accounts, end, reasons) { return none }
      BestPlan { schedule, accounts, loss: none }
    }
    :loss_periods(why_unavoidable, survivor, why_no_later) => {
      unavoidable = try Size.of(why_unavoidable.marked.size - 1)
      if not must_lose(timeline, why_unavoidable) { return none }
      if periods_survived(timeline, survivor) != unavoidable { return none }

      first_loss = try periods_survived(timeline, schedule)
      if first_loss > unavoidable { return none }
      if first_loss < unavoidable and not timeline.has_mixed_priorities() { return none }

      (later, capacities) = (first_loss + 1, timeline.capacities())
      if not rules_out_rivals(timeline, schedule, accounts, later, capacities, why_no_later) {
        return none
      }

      if not has_least_fills(timeline, schedule, accounts, first_loss, reasons) { return none }
      BestPlan { schedule, accounts, loss: LossPeriods { unavoidable, first: first_loss } }
    }
  }
}

// How many periods the schedule gets through without loss, or none if it can't be carried out.
fn periods_survived(timeline: Timeline, schedule: Schedule) -> Size? {
  claim if result is some(n) { survives(timeline, schedule, n) }

  accounts = replay(timeline, schedule) catch _ { return none }
  n = try accounts.map(account => account.periods_before_loss).min()
  prove every r, account in accounts { lost_by(timeline, schedule, r, n) == 0 } by {
    loss_only_grows(timeline, schedule, n, account.periods_before_loss)
  }

  n
}

// Whether the bottleneck shows that every schedule has lost a block by the time it ends.
fn must_lose(timeline: Timeline, bottleneck: Bottleneck) -> Bool {
  claim if result { bottleneck.marked.size <= timeline.periods.size }
  claim if result { all_lose(timeline, 1, bottleneck.marked.size) }
  claim if result { all_lose(timeline, 1, timeline.periods.size) }

  capacities = timeline.capacities()
  excess = bottleneck.excess(timeline, capacities)
  prove every other: Schedule {
    if is_possible(timeline, other) {
      excess
        <= total_lost_by(timeline, other, bottleneck.marked.size)
        <= total_lost_by(timeline, other, timeline.periods.size)
    }
  } by {
    excess_is_lost(bottleneck, timeline, other, capacities)

    // The bottleneck may end before the timeline does, and what's lost by then stays lost.
    loss_only_grows(timeline, other, bottleneck.marked.size, timeline.periods.size)
  }

  excess > 0
}

// Whether every schedule that loses nothing is shown to fill some recorder to this level.
fn must_reach(timeline: Timeline, level: Fill, bottleneck: Bottleneck) -> Bool {
  claim if result { all_reach(timeline, level) }

  if level.blocks == 0 { return true }

  limits = level.limits_below(timeline.recorders)
  prove every other: Schedule {
    if is_possible(timeline, other) and not reaches(timeline, other, level) {
      keeps_within(timeline, other, limits)
    }
  }

  for r, recorder in timeline.recorders {
    prove every other: Schedule { stored_after(timeline, other, r, 0) == recorder.stored }
    if recorder.stored > limits[r] { return true }
  }

  excess = bottleneck.excess(timeline, limits)
  prove every other: Schedule {
    if keeps_within(timeline, other, limits) {
      excess <= total_lost_by(timeline, other, timeline.periods.size)
    }
  } by {
    excess_is_lost(bottleneck, timeline, other, limits)
    loss_only_grows(timeline, other, bottleneck.marked.size, timeline.periods.size)
  }

  excess > 0
}
