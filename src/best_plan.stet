// Checks the planner's evidence, so that nothing else has to trust the planner or the flow solver.
import ./bottleneck { Bottleneck }
import ./fill { Fill }
import ./planner { Proposal }
import ./replay { Account, highest_fill, replay, total_lost }
import ./timeline { Schedule, Timeline }

// A schedule that no other beats. `first_loss` is the period in which loss can't be avoided.
pub data BestPlan { schedule: Schedule, accounts: List<Account>, first_loss: Size? }

// Returns none unless the schedule can be carried out and the evidence shows that it's the best.
pub fn verify(timeline: Timeline, proposal: Proposal) -> BestPlan? {
  schedule = proposal.schedule
  accounts = replay(timeline, schedule) catch _ { return none }
  match proposal.evidence {
    :lowest_fill(bottleneck) => {
      if total_lost(accounts) > 0 { return none }
      if not must_reach(timeline, highest_fill(timeline, accounts), bottleneck) { return none }
      BestPlan { schedule, accounts, first_loss: none }
    }
    :least_loss(total, first) => {
      first_loss = try Size.of(first.marked.size - 1)
      if not must_lose(timeline, total_lost(accounts), total) { return none }
      if not must_lose(timeline, 1, first) { return none }
      if accounts.any(account => account.periods_before_loss < first_loss) { return none }
      BestPlan { schedule, accounts, first_loss }
    }
  }
}

// Whether the bottleneck shows that every schedule has lost this many blocks by the time it ends.
fn must_lose(timeline: Timeline, blocks: Int, bottleneck: Bottleneck) -> Bool {
  bottleneck.excess(timeline, fill.full.limits(timeline.recorders)) >= blocks
}

// Whether every schedule that loses nothing is shown to fill some recorder to this level.
fn must_reach(timeline: Timeline, level: Fill, bottleneck: Bottleneck) -> Bool {
  if level.blocks == 0 { return true }

  limits = level.limits_below(timeline.recorders)
  for r, recorder in timeline.recorders {
    if recorder.stored > limits[r] { return true }
  }

  bottleneck.excess(timeline, limits) > 0
}
