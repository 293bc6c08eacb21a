// The text that the command prints.
import unicode
import ./fill { Fill }
import ./replay { Account, highest_fill, total_lost }
import ./timeline { Timeline }

pub fn accounts_table(timeline: Timeline, accounts: [Account]) -> Text {
  var rows: List<List<Text>> = [["recorder", "produced", "sent", "stored", "lost", "highest fill"]]
  for r, account in accounts {
    Account { produced, sent, stored, lost, peak, .. } = account
    recorder = timeline.recorders[r]
    highest = Fill { blocks: peak, capacity: recorder.capacity }
    rows.push([recorder.name, "{produced}", "{sent}", "{stored}", "{lost}", highest.percent()])
  }

  rows.push([
    "(all)",
    "{accounts.sum(account => account.produced)}",
    "{accounts.sum(account => account.sent)}",
    "{accounts.sum(account => account.stored)}",
    "{total_lost(accounts)}",
    highest_fill(timeline, accounts).percent(),
  ])

  unicode.format_table(rows, [:left, :right, :right, :right, :right, :right])
}
