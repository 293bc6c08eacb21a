// The text that the command prints.
import unicode
import ./comparison { Comparison }
import ./fill { Fill }
import ./replay { Account, highest_fill, total_lost }
import ./timeline { Schedule, Timeline }

pub fn render(timeline: Timeline, comparison: Comparison) -> Text {
  Comparison { old_accounts, new_plan } = comparison
  [
    "{verdict(timeline, new_plan.first_loss)}\n",
    "Blocks to transmit\n{transmissions_table(timeline, new_plan.schedule)}",
    "Replay of the new plan\n{accounts_table(timeline, new_plan.accounts)}",
    "Replay of the old plan (fullest first)\n{accounts_table(timeline, old_accounts)}",
  ].join("\n")
}

fn verdict(timeline: Timeline, first_loss: Size?) -> Text {
  p = first_loss else return "The new plan loses nothing."
  period = timeline.periods[p]
  "Loss cannot be avoided in period {p + 1}, from {period.start} s to {period.end} s."
}

fn transmissions_table(timeline: Timeline, schedule: Schedule) -> Text {
  headings: List<Text> = ["period", "start", "end", "capacity"]
  var rows: List<List<Text>> = [headings + timeline.recorders.map(recorder => recorder.name)]
  for p, period in timeline.periods {
    if period.downlink == 0 { continue }
    cells: List<Text> = ["{p + 1}", "{period.start}", "{period.end}", "{period.downlink}"]
    rows.push(cells + schedule.sent[p].map(blocks => "{blocks}"))
  }

  unicode.format_table(rows, List.filled(rows[0].size, unicode.Align.right))
}

fn accounts_table(timeline: Timeline, accounts: [Account]) -> Text {
  var rows: List<List<Text>> = [["recorder", "produced", "sent", "stored", "lost", "highest fill"]]
  for r, account in accounts {
    Account { produced, sent, stored, lost, peak, .. } = account
    recorder = timeline.recorders[r]
    highest = Fill { blocks: peak, capacity: recorder.capacity }
    rows.push([recorder.name, "{produced}", "{sent}", "{stored}", "{lost}", highest.percent()])
  }

  rows.push([
    "(all)",
    "{accounts.sum(account => account.produced)}",
    "{accounts.sum(account => account.sent)}",
    "{accounts.sum(account => account.stored)}",
    "{total_lost(accounts)}",
    highest_fill(timeline, accounts).percent(),
  ])

  unicode.format_table(rows, [:left, :right, :right, :right, :right, :right])
}
