// Makes both plans from the same volumes, and replays them.
import ./best_plan { BestPlan, is_best }
import ./legacy { Legacy }
import ./old_plan { follows_old_rule, is_fullest_first }
import ./planner
import ./replay { Account, are_accounts_of, replay }
import ./rules { is_possible }
import ./timeline { Timeline }

pub data Comparison { old_accounts: List<Account>, new_plan: BestPlan }

// Whether the new plan is the best one for these volumes, and the old accounts are those of the
// schedule that the C module gave for them, which is fullest first.
pub spec fn is_comparison_of(comparison: Comparison, timeline: Timeline) -> Bool {
  is_best(comparison.new_plan, timeline)
    and any Legacy.fullest_first(volumes) returned schedule {
      volumes == timeline
        and is_possible(timeline, schedule)
        and is_fullest_first(timeline, schedule)
        and are_accounts_of(comparison.old_accounts, timeline, schedule)
    }
}

pub fn compare(timeline: Timeline) -> Comparison {
  claim is_comparison_of(result, timeline)

  // The new plan never loses more blocks than the old one, whatever the C module returns.
  claim result.new_plan.accounts.sum(account => account.lost)
    <= result.old_accounts.sum(account => account.lost)

  old_schedule = Legacy.fullest_first(timeline)
  old_accounts = replay(timeline, old_schedule) catch _ {
    panic("the old plan can't be carried out")
  }

  if not follows_old_rule(timeline, old_schedule) { panic("the old plan isn't fullest first") }

  new_plan = best_plan.verify(timeline, planner.propose(timeline))
    else panic("the new plan failed its check")

  Comparison { old_accounts, new_plan }
}
