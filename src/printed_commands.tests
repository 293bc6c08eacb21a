// Reads the printed commands as the probe would, and compares what they do with what the printed
// amounts do. It shares no code with the program's commands or their checks.
//
// A time in a window is counted by what the window could have sent by then, in thousandths of a
// bit. So a row sends one thousandth of a bit in each unit of time.
import big { Integer }
import ./legacy { Span }
import ./plain_volumes { blocks_recorded, cuts }
import ./plan { Plan }
import ./printed_report { PrintedReport, Row, row_of }

// A window and its number, with the plan and the report that it belongs to.
data Contact { plan: read Plan, report: read PrintedReport, window: Span, number: Int }

// A row of the table, with exact times.
data Sending { recorder: Size, blocks: Int, start: i128, end: i128 }

fn Sending.new(plan: Plan, recorder: Size, blocks: Int, start: i128) -> Sending {
  Sending { recorder, blocks, start, end: start + thousandths(plan, blocks) }
}

// `output` is the table of commands, and any warnings.
pub fn check_commands(plan: Plan, report: PrintedReport, output: Str) {
  (table, warnings) = output.cut_text("\n\n")
  rows = table.lines().map(line => row_of(line))
  windows = plan.windows.sorted_by(window => window.end)
  contacts =
    List.filled_by(windows.size, w => Contact { plan, report, window: windows[w], number: w + 1 })

  check_text(contacts, rows)
  for contact in contacts { check_window(contact, read_sendings(contact, rows)) }
  check_warnings(contacts, rows, warnings)
}

// Writing out what was read has to give the same table, with its windows in order.
fn check_text(contacts: [Contact], rows: [Row]) {
  expect rows[0] == row_of("window start end recorder blocks")
  expect rows[1..] == contacts.flat_map(contact => {
    read_sendings(contact, rows).map(sending => row_for(contact, sending))
  })
}

fn check_window(contact: Contact, sendings: [Sending]) {
  expect sendings.all(sending => sending.blocks > 0)
  for r in 0..contact.plan.recorders.size {
    expect sendings_of(sendings, r).sum(sending => sending.blocks) == amount_in(contact, r)
  }

  expect end_in_time(contact, sendings)
  expect hold_at_period_ends(contact, sendings)
  if preferred_layout(contact) is some(preferred) { expect sendings == preferred }
}

fn check_warnings(contacts: [Contact], rows: [Row], printed: Str?) {
  var expected = ""
  for contact in contacts {
    if are_safe(contact, read_sendings(contact, rows)) { continue }
    expected.add("Warning: the commands for window {contact.number} ")
    expected.add("can lose blocks or run ahead of a recording.\n")
  }

  if expected == "" { expect printed is none } else { expect printed == expected }
}

// Reading and writing the table.

// A printed time is rounded down, so a row starts then or when the row before ends, if that's
// later.
fn read_sendings(contact: Contact, rows: [Row]) -> List<Sending> {
  Contact { plan, window, .. } = contact
  var sendings = List<Sending>()
  for row in rows.filter(each => each[0] == "{contact.number}") {
    recorder = plan.recorders.find_where(each => each.name == row[3]) else panic("a known name")
    milliseconds = number(row[1].replace(".", "")) - 1000 * Int(window.start)
    start = max(free_from(sendings), i128(milliseconds) * window.rate)
    sendings.push(Sending(plan, recorder, number(row[4]), start))
  }

  sendings
}

fn row_for(contact: Contact, sending: Sending) -> Row {
  times = "{time_of(contact.window, sending.start)} {time_of(contact.window, sending.end)}"
  name = contact.plan.recorders[sending.recorder].name
  row_of("{contact.number} {times} {name} {sending.blocks}")
}

// By long division.
fn time_of(window: Span, carried: i128) -> Text {
  per_second = i128(window.rate) * 1000
  var text = "{window.start + carried / per_second}.", rest = carried % per_second
  for _ in 0..3 {
    text.add("{rest * 10 / per_second}")
    rest = rest * 10 % per_second
  }

  text
}

// The rules for the ends of periods.

fn end_in_time(contact: Contact, sendings: [Sending]) -> Bool {
  sendings.all(sending => sending.end <= carried_by(contact.window, contact.window.end))
}

// Whether, with these rows in place of the window's amounts, each recorder sends only what it has,
// loses the same blocks and gets no fuller.
fn hold_at_period_ends(contact: Contact, sendings: [Sending]) -> Bool {
  Contact { plan, report, window, .. } = contact
  for r in 0..plan.recorders.size {
    planned = planned_history(plan, report, r)
    own = sendings_of(sendings, r)
    commanded = history(plan, r, time => {
      elsewhere =
        amount(report, r, 0, min(time, window.start)) + amount(report, r, window.end, time)
      thousandths(plan, elsewhere) + thousandths_sent(own, carried_by(window, time))
    }) else return false

    if commanded.losses != planned.losses { return false }
    if commanded.levels.any(level => planned.levels.all(each => each < level)) { return false }
  }

  true
}

fn thousandths_sent(sendings: [Sending], time: i128) -> i128 {
  var sent: i128 = 0
  for sending in sendings {
    sent += time.clamp(sending.start, sending.end) - sending.start
  }

  sent
}

// For each cut, the blocks that a recorder holds then, and that it lost in the period before.
data History { levels: List<i128>, losses: List<i128> }

fn planned_history(plan: Plan, report: PrintedReport, r: Size) -> History {
  history(plan, r, time => thousandths(plan, amount(report, r, 0, time)))
    else panic("the amounts can be carried out")
}

// Returns none if recorder r begins to send a block that it doesn't have.
fn history(plan: Plan, r: Size, thousandths_by: fn(u32) -> i128) -> History? {
  recorder = plan.recorders[r]
  var levels = List<i128>(), losses = List<i128>(), lost: i128 = 0
  for time in cuts(plan) {
    kept = recorder.stored + blocks_recorded(plan, r, time) - lost
    sent = thousandths_by(time)
    if sent > thousandths(plan, kept) { return none }

    held = kept - sent / thousandths(plan, 1)
    overflow = max(held - recorder.capacity, 0)
    lost += overflow
    losses.push(overflow)
    levels.push(held - overflow)
  }

  History { levels, losses }
}

// What happens inside periods.

// The blocks that one recorder holds when a window opens, and gets in each of the window's periods.
data Recording { held: i128, periods: List<RecordedPeriod> }
data RecordedPeriod { start: i128, end: i128, blocks: i128, printed_loss: i128 }

fn recording_in(contact: Contact, r: Size) -> Recording {
  Contact { plan, report, window, .. } = contact
  times = cuts(plan)
  planned = planned_history(plan, report, r)
  inside = List.filled_by(times.size, p => p).filter(p => window.start <= times[p] < window.end)
  periods = inside.map(p => RecordedPeriod {
    start: carried_by(window, times[p]),
    end: carried_by(window, times[p + 1]),
    blocks: blocks_recorded(plan, r, times[p + 1]) - blocks_recorded(plan, r, times[p]),
    printed_loss: planned.losses[p + 1],
  })

  Recording { held: planned.levels[inside[0]], periods }
}

// Whether, at every moment, each recorder is less than a block ahead of its recording, and has lost
// less than a block more in that period than the report says.
fn are_safe(contact: Contact, sendings: [Sending]) -> Bool {
  contact.window.rate == 0
    or every r in 0..contact.plan.recorders.size { is_recorder_safe(contact, sendings, r) }
}

fn is_recorder_safe(contact: Contact, sendings: [Sending], r: Size) -> Bool {
  recording = recording_in(contact, r)
  own = sendings_of(sendings, r)
  var tank = Tank(contact.plan, r, recording)
  for period in recording.periods {
    if not tank.gets_through(period, own) { return false }
  }

  true
}

// A recorder that fills and drains evenly. It counts data in units so small that every division is
// exact, and `thousandth` and `block` are those sizes in its units.
type Tank { thousandth: Integer, block: Integer, capacity: Integer, level: Integer }

fn Tank.new(plan: Plan, r: Size, recording: Recording) -> Tank {
  var thousandth = Integer.from_int(1)
  for period in recording.periods { thousandth = multiple(thousandth, period.end - period.start) }
  block = multiple(thousandth, thousandths(plan, 1))
  capacity = multiple(block, plan.recorders[r].capacity)
  Tank { thousandth, block, capacity, level: multiple(block, recording.held) }
}

// Follows the recorder's own rows through one period, and returns whether they're safe there.
fn Tank.gets_through(edit self, period: RecordedPeriod, own: [Sending]) -> Bool {
  length = Integer.from_i128(period.end - period.start)
  inflow =
    multiple(@block, period.blocks).div_rounded(length, :floor) else panic("a period takes time")

  var lost = Integer.from_int(0)
  for stretch in stretches(period, own) {
    flow = if stretch.is_sending { inflow.sub(@thousandth) } else { inflow }
    @level = @level.add(multiple(flow, stretch.length))
    if @level.add(@block).sign() <= 0 { return false }
    if @level.compare(@capacity) > 0 {
      lost = lost.add(@level.sub(@capacity))
      @level = @capacity
    }
  }

  lost.compare(multiple(@block, period.printed_loss + 1)) < 0
}

// A level moves only one way during a stretch, so it's enough to look at its end.
data Stretch { length: i128, is_sending: Bool }

// Cuts a period wherever one of these rows starts or ends.
fn stretches(period: RecordedPeriod, own: [Sending]) -> List<Stretch> {
  var parts = List<Stretch>(), now = period.start
  for sending in own.filter(each => each.start < period.end and period.start < each.end) {
    (start, end) = (max(sending.start, period.start), min(sending.end, period.end))
    parts.push(Stretch { length: start - now, is_sending: false })
    parts.push(Stretch { length: end - start, is_sending: true })
    now = end
  }

  parts + [Stretch { length: period.end - now, is_sending: false }]
}

// The layouts with one row for each recorder.

// The first of the two that holds and is safe. If neither is, the program may choose any layout.
fn preferred_layout(contact: Contact) -> List<Sending>? {
  plain = back_to_back(contact)
  for layout in [plain, with_pauses(contact, plain)] {
    holds = end_in_time(contact, layout) and hold_at_period_ends(contact, layout)
    if holds and are_safe(contact, layout) { return layout }
  }

  none
}

fn back_to_back(contact: Contact) -> List<Sending> {
  var sendings = List<Sending>()
  for priority in 1..=9 {
    for r, recorder in contact.plan.recorders {
      if recorder.priority != priority { continue }
      blocks = amount_in(contact, r)
      if blocks > 0 {
        sendings.push(Sending(contact.plan, r, blocks, free_from(sendings)))
      }
    }
  }

  sendings
}

// The same rows, each waiting for the first whole second from which it won't overtake its
// recording.
fn with_pauses(contact: Contact, plain: [Sending]) -> List<Sending> {
  var sendings = List<Sending>()
  for sending in plain {
    start = max(free_from(sendings), first_second_for(contact, sending.recorder, sending.blocks))
    sendings.push(Sending(contact.plan, sending.recorder, sending.blocks, start))
  }

  sendings
}

// A window may have too many seconds to try, so this finds the last that's too soon by halving.
fn first_second_for(contact: Contact, r: Size, blocks: Int) -> i128 {
  Contact { plan, window, .. } = contact
  recording = recording_in(contact, r)
  second = i128(window.rate) * 1000
  var too_soon = -second
  for bit in reverse 0..32 {
    start = too_soon + second * (1 << bit)
    if start >= carried_by(window, window.end) { continue }
    if overtakes(plan, recording, Sending(plan, r, blocks, start)) { too_soon = start }
  }

  too_soon + second
}

// Whether a recorder's only row ever gets ahead of the blocks that it keeps, if they come evenly.
// In each period, it's furthest ahead when it ends or the period does.
fn overtakes(plan: Plan, recording: Recording, sending: Sending) -> Bool {
  var available = thousandths(plan, recording.held)
  for period in recording.periods {
    kept = thousandths(plan, period.blocks - period.printed_loss)
    time = sending.end.clamp(period.start, period.end)
    needed = min(time, sending.end) - sending.start - available

    // Both are multiplied by the period's length, to save dividing by it.
    scaled_needed = multiple(Integer.from_i128(needed), period.end - period.start)
    scaled_recorded = multiple(Integer.from_i128(kept), time - period.start)
    if scaled_needed.compare(scaled_recorded) > 0 { return true }
    available += kept
  }

  false
}

// Units and sums.

fn thousandths(plan: Plan, blocks: i128) -> i128 { blocks * plan.block_bits * 1000 }

fn carried_by(window: Span, time: u32) -> i128 { (i128(time) - window.start) * window.rate * 1000 }

fn multiple(unit: Integer, count: i128) -> Integer { unit.mul(Integer.from_i128(count)) }

fn number(cell: Str) -> Int { cell.to_int() else panic("the cell is a number") }

fn free_from(sendings: [Sending]) -> i128 { sendings.last()?.end else 0 }

fn sendings_of(sendings: [Sending], r: Size) -> List<Sending> {
  sendings.filter(sending => sending.recorder == r)
}

// What `Blocks to transmit` gives recorder r between two times.
fn amount(report: PrintedReport, r: Size, from: u32, to: u32) -> Int {
  report.transmissions[1..].sum(row => {
    if from <= number(row[1]) and number(row[2]) <= to { number(row[4 + r]) } else { 0 }
  })
}

fn amount_in(contact: Contact, r: Size) -> Int {
  amount(contact.report, r, contact.window.start, contact.window.end)
}
