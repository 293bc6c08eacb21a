// Reads the printed commands as the probe would, and compares what they do with what the printed
// amounts do. It shares no code with the program's commands or their checks.
import ./legacy { Span }
import ./plan { Plan }
import ./printed_report { PrintedReport, Row, row_of }
import ./sample_plans { blocks_recorded, cuts }

// `start` counts the bits that the window could have sent before it.
data Sending { window: Span, recorder: Size, blocks: Int, start: i128 }

// What a recorder holds at the start and after each period, and what it loses in each.
data History { levels: List<i128>, losses: List<i128> }

pub fn check_commands(plan: Plan, report: PrintedReport, table: Str) {
  rows = table.lines().map(line => row_of(line))
  expect rows[0] == row_of("window start end recorder blocks")

  var in_order = List<Row>()
  for w, window in plan.windows.sorted_by(each => each.end) {
    printed = rows.filter(row => row[0] == "{w + 1}")
    in_order += printed

    sendings = read_sendings(plan, window, printed)
    expect printed == sendings.map(sending => row_for(plan, w + 1, sending))
    expect keeps_rules(plan, report, window, sendings)
    for r in 0..plan.recorders.size {
      expect sendings.filter(sending => sending.recorder == r).sum(sending => sending.blocks)
        == amount(report, r, window.start, window.end)
    }

    // Only a broken rule is a reason for another layout.
    plain = back_to_back(plan, report, window)
    if keeps_rules(plan, report, window, plain) { expect sendings == plain }
  }

  expect in_order == rows[1..]
}

fn number(cell: Str) -> Int { cell.to_int() else panic("the cell is a number") }

// What `Blocks to transmit` gives recorder r between two times.
fn amount(report: PrintedReport, r: Size, from: u32, to: u32) -> Int {
  report.transmissions[1..].sum(row => {
    if from <= number(row[1]) and number(row[2]) <= to { number(row[4 + r]) } else { 0 }
  })
}

fn back_to_back(plan: Plan, report: PrintedReport, window: Span) -> List<Sending> {
  var sendings = List<Sending>()
  for priority in 1..=9 {
    for r, recorder in plan.recorders {
      if recorder.priority != priority { continue }
      blocks = amount(report, r, window.start, window.end)
      start = i128(sendings.sum(sending => sending.blocks)) * plan.block_bits
      if blocks > 0 {
        sendings.push(Sending { window, recorder: r, blocks, start })
      }
    }
  }

  sendings
}

// A printed time is rounded, so this takes the exact one from the row before, or else from the
// whole second at which a pause ends.
fn read_sendings(plan: Plan, window: Span, rows: [Row]) -> List<Sending> {
  var sendings = List<Sending>(), free_from: i128 = 0
  for row in rows {
    recorder = plan.recorders.find_where(each => each.name == row[3]) else panic("a known name")
    milliseconds = number(row[1].replace(".", "")) - 1000 * Int(window.start)
    start = max(free_from, (i128(milliseconds) * window.rate + 999) / 1000)
    blocks = number(row[4])
    expect blocks > 0
    sendings.push(Sending { window, recorder, blocks, start })
    free_from = start + i128(blocks) * plan.block_bits
  }

  expect free_from <= i128(window.end - window.start) * window.rate
  sendings
}

fn row_for(plan: Plan, window_number: Int, sending: Sending) -> Row {
  Sending { window, recorder, blocks, start } = sending
  times = "{time_of(window, start)} {time_of(window, start + i128(blocks) * plan.block_bits)}"
  row_of("{window_number} {times} {plan.recorders[recorder].name} {blocks}")
}

// By long division.
fn time_of(window: Span, bits: i128) -> Text {
  var text = "{window.start + bits / window.rate}.", rest = bits % window.rate
  for _ in 0..3 {
    text.add("{rest * 10 / window.rate}")
    rest = rest * 10 % window.rate
  }

  text
}

fn keeps_rules(plan: Plan, report: PrintedReport, window: Span, sendings: [Sending]) -> Bool {
  for r in 0..plan.recorders.size {
    planned = history(plan, r, time => i128(amount(report, r, 0, time)) * plan.block_bits)
      else panic("the amounts can be carried out")

    commanded = history(plan, r, time => {
      elsewhere =
        amount(report, r, 0, min(time, window.start)) + amount(report, r, window.end, time)
      i128(elsewhere) * plan.block_bits + bits_sent(plan, sendings, r, time)
    }) else return false

    if commanded.losses != planned.losses { return false }
    if commanded.levels.any(level => planned.levels.all(each => each < level)) { return false }
  }

  true
}

fn bits_sent(plan: Plan, sendings: [Sending], r: Size, time: u32) -> i128 {
  var bits: i128 = 0
  for sending in sendings.filter(each => each.recorder == r) {
    carried = (i128(time) - sending.window.start) * sending.window.rate
    bits += (carried - sending.start).clamp(0, i128(sending.blocks) * plan.block_bits)
  }

  bits
}

// Returns none if recorder r begins to send a block that it doesn't have.
fn history(plan: Plan, r: Size, bits_sent_by: fn(u32) -> i128) -> History? {
  recorder = plan.recorders[r]
  var levels = List<i128>(), losses = List<i128>(), lost: i128 = 0
  for time in cuts(plan) {
    kept = recorder.stored + blocks_recorded(plan, r, time) - lost
    bits = bits_sent_by(time)
    if bits > kept * plan.block_bits { return none }

    held = kept - bits / plan.block_bits
    overflow = max(held - recorder.capacity, 0)
    lost += overflow
    losses.push(overflow)
    levels.push(held - overflow)
  }

  History { levels, losses }
}
