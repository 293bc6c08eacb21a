// Makes both plans from the same volumes, and replays them.
import ./best_plan { BestPlan }
import ./legacy { Legacy }
import ./planner
import ./replay { Account, replay }
import ./timeline { Timeline }

pub data Comparison { old_accounts: List<Account>, new_plan: BestPlan }

pub fn compare(timeline: Timeline) -> Comparison {
  old_schedule = Legacy.fullest_first(timeline)
  old_accounts = replay(timeline, old_schedule) catch _ {
    panic("the old plan can't be carried out")
  }

  new_plan = best_plan.verify(timeline, planner.propose(timeline))
    else panic("the new plan failed its check")

  Comparison { old_accounts, new_plan }
}
