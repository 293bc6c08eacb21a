// What playback works from.
import ./legacy { BlockBits }
import ./plan { are_consecutive }
import ./replay { Account, are_accounts_of }
import ./timeline { Schedule, Timeline }

// What the commands have to carry out: a schedule, and the accounts from its replay.
pub data ReplayedSchedule {
  block_bits: BlockBits,
  timeline: read Timeline,
  schedule: read Schedule,
  accounts: [Account],
}

pub spec fn ReplayedSchedule.are_checked(self) -> Bool {
  are_consecutive(@timeline.periods) and are_accounts_of(@accounts, @timeline, @schedule)
}

// The blocks that the replay has recorder r holding when period p begins.
pub fn ReplayedSchedule.level_before(self, r: Size, p: Size) -> Int {
  if p == 0 { @timeline.recorders[r].stored } else { @accounts[r].levels[p - 1] }
}
