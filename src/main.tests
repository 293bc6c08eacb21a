import ./legacy { BlockBits, Span }
import ./plain_volumes { plain_periods }
import ./plan { NamedObservation }
import ./printed_commands { check_commands }
import ./printed_report { follow_old_rule, follow_table, read_report, unavoidable_loss }
import ./sample_plans { SamplePlan, busy_plan, mission_day }
import ./timeline { Recorder }
import ./written_plans { to_json }

pub const flyby: Str = embed "../examples/flyby.json"

with main

// Runs the command on a file that holds this text, and returns its exit code.
pub fn run_on_json(source: Str, with_playback: Bool = false) -> u8 {
  io.save("plan.json", source)
  Env.arguments = if with_playback { ["--playback", "plan.json"] } else { ["plan.json"] }
  main()
}

pub fn run_on(plan: Plan, with_playback: Bool = false) -> u8 {
  run_on_json(to_json(plan), with_playback)
}

// Returns the table that --playback adds. The option mustn't change anything else.
pub fn playback_table(plan: Plan, exit_code: u8) -> Text {
  Stdout.out.clear()
  expect run_on(plan) == exit_code
  before = "{Stdout.out.utf8_lossy()}\nPlayback commands\n"

  Stdout.out.clear()
  expect run_on(plan, with_playback: true) == exit_code
  expect Stdout.out.starts_with(before) and Log.lines.is_empty()
  Stdout.out[before.size..].utf8_lossy()
}

test "a mistake in the plan is reported, and nothing is printed" {
  expect run_on_json(flyby.replace(`"start": 3000`, `"start": 1500`)) == 2
  expect Stdout.out == "" and Log.lines == ["downlink: two windows overlap at 1500 s"]
}

test "a priority that isn't a whole number from 1 to 9 is refused by name" {
  number = each("0", "10", "-1", "2.5", "4294967297", "1e30")
  expect run_on_json(flyby.replace(`"stored": 300`, "\"priority\": {number}")) == 2
  expect Stdout.out == "" and Log.lines[0].contains("priority")
}

test "carrying out the printed amounts does just what the report says" (sample: SamplePlan) {
  plan = sample.plan()
  exit_code = run_on(plan)
  if plain_periods(plan) is none {
    expect exit_code == 2 and Stdout.out == ""
    return
  }

  printed = read_report(Stdout.out.utf8_lossy())
  probe = follow_table(plan, printed.transmissions)
  expect printed.new_replay == probe.replay_rows()
  expect printed.losses == probe.loss_rows()
  expect printed.verdict == probe.verdict()
  expect exit_code == if probe.lost() == 0 { 0 } else { 1 }

  old_probe = follow_old_rule(plan)
  expect printed.old_replay == old_probe.replay_rows()
  expect printed.priorities == probe.priority_rows(old_probe)
  expect probe.lost() <= old_probe.lost()
  if unavoidable_loss(plan) is some(p) { expect old_probe.first_loss is some(old_p) and old_p <= p }
}

test "a plan that's refused gets no commands" {
  plan = """
    \{
      "block_bits": 8,
      "recorders": [\{"name": "camera", "capacity": 20, "stored": 5}],
      "observations": [],
      "windows": [\{"start": 0, "end": 10, "rate": 8}, \{"start": 9, "end": 20, "rate": 8}]
    }
    """

  expect run_on_json(plan, with_playback: true) == 2
  expect Stdout.out == "" and Log.lines == ["downlink: two windows overlap at 9 s"]
}

test "the commands keep the rules, and are back to back unless that breaks one" (
  sample: SamplePlan,
) {
  expect_right_commands(sample.plan())
}

test "the commands are safe when recorders record all through their windows" (seed: u64) {
  expect_no_warning(busy_plan(seed))
}

test "a mission's commands are safe, in a window of many periods and on a fast link" (seed: u64) {
  expect_no_warning(mission_day(seed, block_bits: each(8, 8000)))
}

fn expect_no_warning(plan: Plan) {
  expect_right_commands(plan)
  expect not Stdout.out.contains("Warning")
}

type FewTimes = List<u32> where it.size <= 6

test "the commands are exact with any 32-bit numbers" (
  block_bits: BlockBits,
  window: Span,
  times: FewTimes,
  rate: u32,
  stored: u16,
) {
  recorders = List.filled_by(2, r => Recorder { name: "r{r}", capacity: 100_000, stored })
  edges = Set.of(times).keys().sorted()
  observations = List.filled_by(max(edges.size - 1, 0), at => {
    NamedObservation { recorder: "r{at % 2}", start: edges[at], end: edges[at + 1], rate }
  })

  expect_right_commands(Plan { block_bits, recorders, observations, windows: [window] })
}

fn expect_right_commands(plan: Plan) {
  exit_code = run_on(plan)
  if plain_periods(plan) is none {
    expect run_on(plan, with_playback: true) == 2 and Stdout.out == ""
    return
  }

  printed = read_report(Stdout.out.utf8_lossy())
  check_commands(plan, printed, playback_table(plan, exit_code))
}

test "a billion blocks aren't chosen one at a time while two slow recorders are full" {
  plan = """
    \{
      "block_bits": 100,
      "recorders": [
        \{"name": "health", "capacity": 1, "stored": 1, "priority": 1},
        \{"name": "mag", "capacity": 1, "stored": 1, "priority": 1},
        \{"name": "camera", "capacity": 1000000000, "stored": 1000000000}
      ],
      "observations": [
        \{"recorder": "health", "start": 0, "end": 100, "rate": 1},
        \{"recorder": "mag", "start": 0, "end": 100, "rate": 1},
        \{"recorder": "camera", "start": 0, "end": 100, "rate": 1000000000}
      ],
      "windows": [\{"start": 0, "end": 100, "rate": 1000000000}]
    }
    """

  expect_no_warning(json.decode<Plan>(plan))
}

test "a name that's empty, padded or has a control character is refused, and is shown" {
  (first, second, shown) = each(
    ("cam", " cam", `" cam"`),
    ("cam ", "cam", `"cam "`),
    ("radar", `a\tb`, `"a\x09b"`),
    (`a\nb`, `a\tb`, `"a\x0ab"`),
    ("radar", "", `""`),
  )

  plan = """
    \{
      "block_bits": 8,
      "recorders": [
        \{"name": "{first}", "capacity": 10, "stored": 2},
        \{"name": "{second}", "capacity": 10, "stored": 2}
      ],
      "observations": [],
      "windows": [\{"start": 0, "end": 10, "rate": 8}]
    }
    """

  exit_code = if each(true, false) {
    run_on_json(plan, with_playback: true)
  } else {
    run_on_json(plan)
  }

  expect exit_code == 2 and Stdout.out == ""
  expect Log.lines.size == 1 and Log.lines[0].contains("name {shown}")
}
