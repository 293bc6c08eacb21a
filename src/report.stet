// The text that the command prints.
import unicode
import ./best_plan { LossPeriods }
import ./commands { Ticks, WindowCommands, ticks_per_millisecond }
import ./comparison { Comparison }
import ./fill { Fill }
import ./legacy { Span }
import ./replay { Account, highest_fill, priority_fill, total_lost }
import ./rules { downlink_in }
import ./timeline { Blocks, Period, Schedule, Timeline }

pub fn render(timeline: Timeline, comparison: Comparison, playback: List<WindowCommands>?) -> Text {
  Comparison { old_accounts, new_plan } = comparison
  var sections: List<Text> = [
    "{verdict(timeline, new_plan.loss)}\n",
    "Blocks to transmit\n{transmissions_table(timeline, new_plan.schedule)}",
    "Replay of the new plan\n{accounts_table(timeline, new_plan.accounts)}",
    "Replay of the old plan (fullest first)\n{accounts_table(timeline, old_accounts)}",
  ]

  if timeline.has_mixed_priorities() {
    sections.push("By priority\n{priorities_table(timeline, new_plan.accounts, old_accounts)}")
  }

  if total_lost(new_plan.accounts) > 0 {
    sections.push("Blocks that the new plan loses\n{losses_table(timeline, new_plan.accounts)}")
  }

  if playback is some(windows) {
    sections.push("Playback commands\n{commands_table(timeline, windows)}")
    if windows.any(contact => not contact.is_safe) { sections.push(warnings(windows)) }
  }

  sections.join("\n")
}

fn verdict(timeline: Timeline, loss: LossPeriods?) -> Text {
  LossPeriods { unavoidable, first } = loss else return "The new plan loses nothing."
  line = "Loss cannot be avoided in {period_name(timeline, unavoidable)}."
  if first == unavoidable { return line }
  "{line}\nTo save more important data, the new plan first loses in {period_name(timeline, first)}."
}

fn period_name(timeline: Timeline, p: Size) -> Text {
  period = timeline.periods[p]
  "period {p + 1}, from {period.start} s to {period.end} s"
}

fn transmissions_table(timeline: Timeline, schedule: Schedule) -> Text {
  claim any unicode.format_table(cells, _) returned text {
    text == result and lists_amounts(cells, timeline, schedule, timeline.periods.size)
  }

  headings: List<Text> = ["period", "start", "end", "capacity"]
  var rows: List<List<Text>> = [headings + timeline.recorders.map(recorder => recorder.name)]
  for p, period in timeline.periods {
    invariant lists_amounts(rows, timeline, schedule, p)

    if period.downlink == 0 { continue }
    cells: List<Text> = ["{p + 1}", "{period.start}", "{period.end}", "{period.downlink}"]
    rows.push(cells + schedule.sent[p].map(blocks => "{blocks}"))
  }

  unicode.format_table(rows, List.filled(rows[0].size, unicode.Align.right))
}

fn accounts_table(timeline: Timeline, accounts: [Account]) -> Text {
  var rows: List<List<Text>> = [["recorder", "produced", "sent", "stored", "lost", "highest fill"]]
  for r, account in accounts {
    Account { produced, sent, stored, lost, peak, .. } = account
    recorder = timeline.recorders[r]
    highest = Fill { blocks: peak, capacity: recorder.capacity }
    rows.push([recorder.name, "{produced}", "{sent}", "{stored}", "{lost}", highest.percent()])
  }

  rows.push([
    "(all)",
    "{accounts.sum(account => account.produced)}",
    "{accounts.sum(account => account.sent)}",
    "{accounts.sum(account => account.stored)}",
    "{total_lost(accounts)}",
    highest_fill(timeline, accounts).percent(),
  ])

  unicode.format_table(rows, [:left, :right, :right, :right, :right, :right])
}

fn priorities_table(timeline: Timeline, new_accounts: [Account], old_accounts: [Account]) -> Text {
  var rows: List<List<Text>> = [
    ["priority", "produced", "new lost", "old lost", "new fill", "old fill"],
  ]
  for priority in timeline.priorities() {
    members = timeline.members(priority)
    rows.push([
      "{priority}",
      "{members.sum(r => new_accounts[r].produced)}",
      "{members.sum(r => new_accounts[r].lost)}",
      "{members.sum(r => old_accounts[r].lost)}",
      priority_fill(timeline, new_accounts, priority).percent(),
      priority_fill(timeline, old_accounts, priority).percent(),
    ])
  }

  unicode.format_table(rows, List.filled(rows[0].size, unicode.Align.right))
}

fn losses_table(timeline: Timeline, accounts: [Account]) -> Text {
  headings: List<Text> = ["period", "start", "end"]
  var rows: List<List<Text>> = [headings + timeline.recorders.map(recorder => recorder.name)]
  for p, period in timeline.periods {
    if accounts.all(account => account.losses[p] == 0) { continue }
    cells: List<Text> = ["{p + 1}", "{period.start}", "{period.end}"]
    rows.push(cells + accounts.map(account => "{account.losses[p]}"))
  }

  unicode.format_table(rows, List.filled(rows[0].size, unicode.Align.right))
}

fn commands_table(timeline: Timeline, windows: [WindowCommands]) -> Text {
  var rows: List<List<Text>> = [["window", "start", "end", "recorder", "blocks"]]
  for w, contact in windows {
    for command in contact.commands {
      rows.push([
        "{w + 1}",
        seconds_text(command.start, contact.window),
        seconds_text(command.end, contact.window),
        timeline.recorders[command.recorder].name,
        "{command.blocks}",
      ])
    }
  }

  unicode.format_table(rows, List.filled(rows[0].size, unicode.Align.right))
}

fn warnings(windows: [WindowCommands]) -> Text {
  var lines = ""
  for w, contact in windows {
    if contact.is_safe { continue }
    lines += "Warning: the commands for window {w + 1} "
    lines += "can lose blocks or run ahead of a recording.\n"
  }

  lines
}

// Three decimals, rounded down.
fn seconds_text(time: Ticks, window: Span) -> Text {
  milliseconds = Int(time / ticks_per_millisecond(window))
  "{milliseconds / 1000}.{(milliseconds % 1000).zero_pad(3)}"
}

// The rest of this file says what the table of amounts holds, for its claim. None of it is run.

// Whether the rows list just those of the first n periods that can carry a block, in order, with
// each recorder's amount under its name.
spec fn lists_amounts(rows: [List<Text>], timeline: Timeline, schedule: Schedule, n: Int) -> Bool {
  rows.size == rows_above(timeline, n)
    and (every r, recorder in timeline.recorders { rows[0].get(4 + r) == recorder.name })
    and every p, period in timeline.periods {
      if p < n and period.downlink > 0 {
        rows.get(rows_above(timeline, p)) is some(row)
          and schedule.sent.get(p) is some(sent)
          and shows(row, p, period, sent)
      }
    }
}

// The headings, and a row for each period before p that can carry a block.
spec fn rows_above(timeline: Timeline, p: Int) -> Int {
  claim result >= 1

  if p <= 0 { return 1 }
  rows_above(timeline, p - 1) + if downlink_in(timeline, p - 1) > 0 { 1 } else { 0 }
}

spec fn shows(row: [Text], p: Size, period: Period, sent: [Blocks]) -> Bool {
  row.size == 4 + sent.size
    and row[0] == "{p + 1}"
    and row[1] == "{period.start}"
    and row[2] == "{period.end}"
    and row[3] == "{period.downlink}"
    and every r, blocks in sent { row[4 + r] == "{blocks}" }
}
