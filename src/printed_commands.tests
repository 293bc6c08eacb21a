// Reads the printed commands as the probe would, and compares what they do with what the printed
// amounts do. It shares no code with the program's commands or their checks.
import big { Integer }
import ./legacy { Span }
import ./plain_volumes { blocks_recorded, cuts }
import ./plan { Plan }
import ./printed_report { PrintedReport, Row, row_of }

// `start` counts what the window could have sent before it, in thousandths of a bit.
data Sending { window: Span, recorder: Size, blocks: Int, start: i128 }

fn Sending.end(self, plan: Plan) -> i128 { @start + thousandths(plan, @blocks) }

// What a recorder holds at the start and after each period, and what it loses in each.
data History { levels: List<i128>, losses: List<i128> }

// `output` is the table of commands, and any warnings.
pub fn check_commands(plan: Plan, report: PrintedReport, output: Str) {
  (table, printed_warnings) = output.cut_text("\n\n")
  rows = table.lines().map(line => row_of(line))
  expect rows[0] == row_of("window start end recorder blocks")

  var in_order = List<Row>(), warnings = ""
  for w, window in plan.windows.sorted_by(each => each.end) {
    printed = rows.filter(row => row[0] == "{w + 1}")
    in_order += printed

    sendings = read_sendings(plan, window, printed)
    expect printed == sendings.map(sending => row_for(plan, w + 1, sending))
    expect keeps_rules(plan, report, window, sendings)
    for r in 0..plan.recorders.size {
      expect sendings.filter(sending => sending.recorder == r).sum(sending => sending.blocks)
        == amount(report, r, window.start, window.end)
    }

    if not is_safe(plan, report, window, sendings) {
      warnings.add("Warning: the commands for window {w + 1} ")
      warnings.add("can lose blocks or run ahead of a recording.\n")
    }

    // Only a broken rule is a reason for another layout.
    plain = back_to_back(plan, report, window)
    choices = [plain, with_pauses(plan, report, plain)]
    preferred = choices.first_where(choice => {
      choice.all(sending => sending.end(plan) <= carried_by(window, window.end))
        and keeps_rules(plan, report, window, choice)
        and is_safe(plan, report, window, choice)
    })

    if preferred is some(choice) { expect sendings == choice }
  }

  expect in_order == rows[1..]
  if warnings == "" { expect printed_warnings is none } else { expect printed_warnings == warnings }
}

fn thousandths(plan: Plan, blocks: i128) -> i128 { blocks * plan.block_bits * 1000 }

fn number(cell: Str) -> Int { cell.to_int() else panic("the cell is a number") }

// What `Blocks to transmit` gives recorder r between two times.
fn amount(report: PrintedReport, r: Size, from: u32, to: u32) -> Int {
  report.transmissions[1..].sum(row => {
    if from <= number(row[1]) and number(row[2]) <= to { number(row[4 + r]) } else { 0 }
  })
}

fn back_to_back(plan: Plan, report: PrintedReport, window: Span) -> List<Sending> {
  var sendings = List<Sending>()
  for priority in 1..=9 {
    for r, recorder in plan.recorders {
      if recorder.priority != priority { continue }
      blocks = amount(report, r, window.start, window.end)
      start = thousandths(plan, sendings.sum(sending => sending.blocks))
      if blocks > 0 {
        sendings.push(Sending { window, recorder: r, blocks, start })
      }
    }
  }

  sendings
}

// The same rows, each waiting for the first whole second from which it won't overtake its
// recording.
fn with_pauses(plan: Plan, report: PrintedReport, plain: [Sending]) -> List<Sending> {
  var sendings = List<Sending>()
  for sending in plain {
    planned = planned_history(plan, report, sending.recorder)
    second = i128(sending.window.rate) * 1000
    var too_soon = -second
    for bit in reverse 0..32 {
      start = too_soon + second * (1 << bit)
      if overtakes(plan, planned, Sending { ..sending, start }) { too_soon = start }
    }

    free_from = sendings.last()?.end(plan) else 0
    sendings.push(Sending { ..sending, start: max(free_from, too_soon + second) })
  }

  sendings
}

// Whether a recorder's only row ever gets ahead of the blocks that it keeps, if they come evenly.
fn overtakes(plan: Plan, planned: History, sending: Sending) -> Bool {
  Sending { window, recorder, .. } = sending
  if sending.start >= carried_by(window, window.end) { return false }

  times = cuts(plan)
  periods = periods_in(plan, window)
  var available = thousandths(plan, planned.levels[periods[0]])
  for p in periods {
    (start, end) = (carried_by(window, times[p]), carried_by(window, times[p + 1]))
    blocks =
      blocks_recorded(plan, recorder, times[p + 1]) - blocks_recorded(plan, recorder, times[p])
    kept = thousandths(plan, blocks - planned.losses[p + 1])
    time = sending.end(plan).clamp(start, end)
    needed = Integer.from_i128(min(time, sending.end(plan)) - sending.start - available)
    if multiple(needed, end - start).compare(multiple(Integer.from_i128(kept), time - start)) > 0 {
      return true
    }

    available += kept
  }

  false
}

fn periods_in(plan: Plan, window: Span) -> List<Int> {
  times = cuts(plan)
  List.filled_by(times.size, p => p).filter(p => window.start <= times[p] < window.end)
}

// A printed time is rounded down, so a row starts then or when the row before ends, if that's
// later.
fn read_sendings(plan: Plan, window: Span, rows: [Row]) -> List<Sending> {
  var sendings = List<Sending>(), free_from: i128 = 0
  for row in rows {
    recorder = plan.recorders.find_where(each => each.name == row[3]) else panic("a known name")
    milliseconds = number(row[1].replace(".", "")) - 1000 * Int(window.start)
    start = max(free_from, i128(milliseconds) * window.rate)
    blocks = number(row[4])
    expect blocks > 0
    sendings.push(Sending { window, recorder, blocks, start })
    free_from = start + thousandths(plan, blocks)
  }

  expect free_from <= i128(window.end - window.start) * window.rate * 1000
  sendings
}

fn row_for(plan: Plan, window_number: Int, sending: Sending) -> Row {
  Sending { window, recorder, blocks, start } = sending
  times = "{time_of(window, start)} {time_of(window, start + thousandths(plan, blocks))}"
  row_of("{window_number} {times} {plan.recorders[recorder].name} {blocks}")
}

// By long division.
fn time_of(window: Span, carried: i128) -> Text {
  per_second = i128(window.rate) * 1000
  var text = "{window.start + carried / per_second}.", rest = carried % per_second
  for _ in 0..3 {
    text.add("{rest * 10 / per_second}")
    rest = rest * 10 % per_second
  }

  text
}

fn keeps_rules(plan: Plan, report: PrintedReport, window: Span, sendings: [Sending]) -> Bool {
  for r in 0..plan.recorders.size {
    planned = planned_history(plan, report, r)
    commanded = history(plan, r, time => {
      elsewhere =
        amount(report, r, 0, min(time, window.start)) + amount(report, r, window.end, time)
      thousandths(plan, elsewhere) + thousandths_sent(plan, sendings, r, time)
    }) else return false

    if commanded.losses != planned.losses { return false }
    if commanded.levels.any(level => planned.levels.all(each => each < level)) { return false }
  }

  true
}

// Whether, at every moment, each recorder is less than a block ahead of its recording, and has lost
// less than a block more in that period than the report says.
fn is_safe(plan: Plan, report: PrintedReport, window: Span, sendings: [Sending]) -> Bool {
  if window.rate == 0 { return true }
  times = cuts(plan)
  periods = periods_in(plan, window)

  // Data is counted in units so small that every division is exact.
  var thousandth = Integer.from_int(window.rate)
  for p in periods { thousandth = thousandth.mul_int(times[p + 1] - times[p]) }
  block = multiple(thousandth, thousandths(plan, 1))

  for r, recorder in plan.recorders {
    planned = planned_history(plan, report, r)
    capacity = multiple(block, recorder.capacity)
    var switches = List<i128>()
    for sending in sendings.filter(each => each.recorder == r) {
      switches.extend([sending.start, sending.end(plan)])
    }

    var level = multiple(block, planned.levels[periods[0]]), now: i128 = 0
    for p in periods {
      end = carried_by(window, times[p + 1])
      blocks = blocks_recorded(plan, r, times[p + 1]) - blocks_recorded(plan, r, times[p])
      inflow = multiple(block, blocks).div_rounded(Integer.from_i128(end - now), :floor)
        else panic("a period takes time")

      var lost = Integer.from_int(0)
      while now < end {
        passed = switches.partition_point(time => time <= now)
        step = min(switches.get(passed) else end, end) - now
        flow = if passed % 2 == 1 { inflow.sub(thousandth) } else { inflow }
        level = level.add(multiple(flow, step))
        now += step
        if level.add(block).sign() <= 0 { return false }
        if level.compare(capacity) > 0 {
          lost = lost.add(level.sub(capacity))
          level = capacity
        }
      }

      if lost.compare(multiple(block, planned.losses[p + 1] + 1)) >= 0 { return false }
    }
  }

  true
}

fn multiple(unit: Integer, count: i128) -> Integer { unit.mul(Integer.from_i128(count)) }

fn carried_by(window: Span, time: u32) -> i128 { (i128(time) - window.start) * window.rate * 1000 }

fn thousandths_sent(plan: Plan, sendings: [Sending], r: Size, time: u32) -> i128 {
  var sent: i128 = 0
  for sending in sendings.filter(each => each.recorder == r) {
    carried = carried_by(sending.window, time)
    sent += (carried - sending.start).clamp(0, thousandths(plan, sending.blocks))
  }

  sent
}

fn planned_history(plan: Plan, report: PrintedReport, r: Size) -> History {
  history(plan, r, time => thousandths(plan, amount(report, r, 0, time)))
    else panic("the amounts can be carried out")
}

// Returns none if recorder r begins to send a block that it doesn't have.
fn history(plan: Plan, r: Size, thousandths_by: fn(u32) -> i128) -> History? {
  recorder = plan.recorders[r]
  var levels = List<i128>(), losses = List<i128>(), lost: i128 = 0
  for time in cuts(plan) {
    kept = recorder.stored + blocks_recorded(plan, r, time) - lost
    sent = thousandths_by(time)
    if sent > thousandths(plan, kept) { return none }

    held = kept - sent / thousandths(plan, 1)
    overflow = max(held - recorder.capacity, 0)
    lost += overflow
    losses.push(overflow)
    levels.push(held - overflow)
  }

  History { levels, losses }
}
