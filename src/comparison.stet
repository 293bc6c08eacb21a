// Makes both plans from the same volumes, and replays them.
import ./best_plan { BestPlan, is_best }
import ./legacy { Legacy }
import ./planner
import ./replay { Account, replay }
import ./timeline { Timeline }

pub data Comparison { old_accounts: List<Account>, new_plan: BestPlan }

pub fn compare(timeline: Timeline) -> Comparison {
  claim is_best(result.new_plan, timeline)

  // The new plan never loses more blocks than the old one, whatever the C module returns.
  claim result.new_plan.accounts.sum(account => account.lost)
    <= result.old_accounts.sum(account => account.lost)

  old_schedule = Legacy.fullest_first(timeline)
  old_accounts = replay(timeline, old_schedule) catch _ {
    panic("the old plan can't be carried out")
  }

  new_plan = best_plan.verify(timeline, planner.propose(timeline))
    else panic("the new plan failed its check")

  Comparison { old_accounts, new_plan }
}
