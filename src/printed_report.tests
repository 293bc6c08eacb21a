// Reads a report as an operator would, and carries out its amounts on the plan as it was written.
// It shares no code with the program's volumes, replay or report.
import ./plain_volumes { blocks_carried, blocks_recorded, cuts, plain_periods }
import ./plan { Plan }

// A line of a table, cut at its spaces.
pub type Row = List<Text>

pub data PrintedReport {
  verdict: Text,
  transmissions: List<Row>,
  new_replay: List<Row>,
  old_replay: List<Row>,
  priorities: List<Row>,
  losses: List<Row>,
}

pub fn read_report(output: Str) -> PrintedReport {
  var sections = output.split_text("\n\n").map(section => "{section}")
  report = PrintedReport {
    verdict: sections.remove(0),
    transmissions: take_table(edit sections, "Blocks to transmit"),
    new_replay: take_table(edit sections, "Replay of the new plan"),
    old_replay: take_table(edit sections, "Replay of the old plan (fullest first)"),
    priorities: take_table(edit sections, "By priority"),
    losses: take_table(edit sections, "Blocks that the new plan loses"),
  }

  expect sections.is_empty()
  report
}

// Returns no rows unless the next section has this title.
fn take_table(edit sections: List<Text>, title: Str) -> List<Row> {
  if sections.is_empty() or sections[0].lines()[0] != title { return [] }
  section = sections.remove(0)
  section.lines()[1..].map(line => row_of(line))
}

pub fn row_of(line: Str) -> Row { line.words().map(word => "{word}") }

// What has become of one recorder's blocks so far.
type Tally { produced: Int, sent: Int, held: Int, lost: Int, peak: Int }

// `first_loss` is the first period in which a block was lost, counted from 0.
pub type Probe {
  plan: Plan,
  tallies: List<Tally>,
  losses: List<Row>,
  pub readonly first_loss: Int?,
}

// Plays the plan through. In each period, `choose` is given its position, its downlink and what
// each recorder could send, and says what each does send.
fn fly(plan: Plan, choose: fn(Int, Int, [Int]) -> List<Int>) -> Probe {
  var first_loss: Int? = none, losses = List<Row>()
  var tallies = plan.recorders.map(recorder => {
    stored = recorder.stored
    Tally { produced: stored, sent: 0, held: stored, lost: 0, peak: stored }
  })

  times = cuts(plan)
  for p in 0..times.size - 1 {
    for r, recorder in plan.recorders {
      produced = recorder.stored + Int(blocks_recorded(plan, r, times[p + 1]))
      tallies[r].held += produced - tallies[r].produced
      tallies[r].produced = produced
    }

    downlink = Int(blocks_carried(plan, times[p], times[p + 1]))
    backlog = tallies.map(tally => tally.held)
    amounts = choose(p, downlink, backlog)

    // The window is neither exceeded, nor left idle while there's a block to send.
    expect amounts.size == tallies.size
    expect amounts.sum() == min(downlink, backlog.sum())

    var overflows = List<Int>()
    for r, recorder in plan.recorders {
      expect 0 <= amounts[r] <= backlog[r]
      edit tally = tallies[r]
      overflow = max(tally.held - amounts[r] - recorder.capacity, 0)
      tally.sent += amounts[r]
      tally.lost += overflow
      tally.held -= amounts[r] + overflow
      tally.peak = max(tally.peak, tally.held)
      overflows.push(overflow)
    }

    if overflows.sum() > 0 {
      if first_loss is none { first_loss = p }
      losses.push(row_of("{p + 1} {times[p]} {times[p + 1]}") + overflows.map(lost => "{lost}"))
    }
  }

  Probe { plan, tallies, losses, first_loss }
}

// Sends what the table says. It has to list just the periods that can carry a block, in order.
pub fn follow_table(plan: Plan, rows: [Row]) -> Probe {
  names = plan.recorders.map(recorder => recorder.name)
  expect rows[0] == row_of("period start end capacity") + names

  times = cuts(plan)
  var next = 1
  probe = fly(plan, (p, downlink, backlog) => {
    if downlink == 0 { return List.filled(backlog.size, 0) }
    row = rows[next]
    next += 1
    expect row[..4] == row_of("{p + 1} {times[p]} {times[p + 1]} {downlink}")
    row[4..].map(cell => cell.to_int() else panic("an amount is a number"))
  })

  expect next == rows.size
  probe
}

// Sends by the old rule. There may be too many blocks to choose one at a time, so this searches for
// how many of each recorder's get their turn before the downlink runs out.
pub fn follow_old_rule(plan: Plan) -> Probe {
  fly(plan, (_, downlink, backlog) => List.filled_by(backlog.size, r => {
    var sent = 0
    for bit in reverse 0..32 {
      more = sent + (1 << bit)
      if more <= backlog[r] and turn_of(plan, backlog, r, more) <= downlink { sent = more }
    }

    sent
  }))
}

// The place of recorder r's nth block in the old rule's order. By then, no recorder is fuller than
// r, and those listed before it are emptier.
fn turn_of(plan: Plan, backlog: [Int], r: Size, n: Int) -> i128 {
  held = i128(backlog[r] - n + 1)
  var turn: i128 = 1
  for other, recorder in plan.recorders {
    tie = if other < r { 1 } else { 0 }
    kept = (held * recorder.capacity - tie) / plan.recorders[r].capacity
    turn += max(backlog[other] - kept, 0)
  }

  turn
}

pub fn Probe.lost(self) -> Int { @tallies.sum(tally => tally.lost) }

// The lines that the report should begin with.
pub fn Probe.verdict(self) -> Text {
  first = @first_loss else return "The new plan loses nothing."
  p = unavoidable_loss(@plan) else panic("a plan without loss exists")
  times = cuts(@plan)
  line = "Loss cannot be avoided in period {p + 1}, from {times[p]} s to {times[p + 1]} s."
  if first == p { return line }

  expect first < p
  expect @plan.recorders.any(recorder => recorder.priority != @plan.recorders[0].priority)
  sooner = "period {first + 1}, from {times[first]} s to {times[first + 1]} s"
  "{line}\nTo save more important data, the new plan first loses in {sooner}."
}

// The first period that no plan gets through. It ends a run of periods that can't carry what the
// recorders gain in it and have no room for.
pub fn unavoidable_loss(plan: Plan) -> Int? {
  periods = try plain_periods(plan)
  for last in 0..periods.size {
    var gained = List.filled(plan.recorders.size, 0), carried = 0
    for p in reverse 0..last + 1 {
      carried += periods[p].downlink
      var needed = 0
      for r, recorder in plan.recorders {
        gained[r] += periods[p].recorded[r] + if p == 0 { recorder.stored } else { 0 }
        needed += max(gained[r] - recorder.capacity, 0)
      }

      if needed > carried { return last }
    }
  }

  none
}

// The replay's table that the report should have.
pub fn Probe.replay_rows(self) -> List<Row> {
  var rows: List<Row> = [row_of("recorder produced sent stored lost highest fill")]
  var highest = 0
  for r, recorder in @plan.recorders {
    per_mille = 1000 * @tallies[r].peak / recorder.capacity
    highest = max(highest, per_mille)
    rows.push(summed_row(recorder.name, @tallies[r..r + 1], per_mille))
  }

  rows + [summed_row("(all)", @tallies, highest)]
}

// The table by priority that the report should have.
pub fn Probe.priority_rows(self, old_probe: Probe) -> List<Row> {
  priorities = Set.of(@plan.recorders.map(recorder => recorder.priority)).keys().sorted()
  if priorities.size < 2 { return [] }

  var rows: List<Row> = [row_of("priority produced new lost old lost new fill old fill")]
  for priority in priorities {
    (produced, lost, fill) = @summary_of(priority)
    (_, old_lost, old_fill) = old_probe.summary_of(priority)
    rows.push(row_of("{priority} {produced} {lost} {old_lost} {fill} {old_fill}"))
  }

  rows
}

// What a priority produced and lost, and its fill.
fn Probe.summary_of(self, priority: Int) -> (Int, Int, Text) {
  var produced = 0, lost = 0, per_mille = 0
  for r, recorder in @plan.recorders {
    if recorder.priority != priority { continue }
    produced += @tallies[r].produced
    lost += @tallies[r].lost
    per_mille = max(per_mille, 1000 * @tallies[r].peak / recorder.capacity)
  }

  (produced, lost, percent(per_mille))
}

// The table of losses that the report should have.
pub fn Probe.loss_rows(self) -> List<Row> {
  if @losses.is_empty() { return [] }
  headings: List<Row> = [row_of("period start end") + @plan.recorders.map(each => each.name)]
  headings + @losses
}

fn summed_row(name: Str, tallies: [Tally], per_mille: Int) -> Row {
  [
    name,
    "{tallies.sum(tally => tally.produced)}",
    "{tallies.sum(tally => tally.sent)}",
    "{tallies.sum(tally => tally.held)}",
    "{tallies.sum(tally => tally.lost)}",
    percent(per_mille),
  ]
}

fn percent(per_mille: Int) -> Text { "{(F64(per_mille) / 10.0).to_fixed(1)}%" }
