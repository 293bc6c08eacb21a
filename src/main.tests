import ./legacy { BlockBits, Span }
import ./plain_volumes { plain_periods }
import ./plan { NamedObservation }
import ./printed_commands { check_commands }
import ./printed_report { follow_old_rule, follow_table, read_report, unavoidable_loss }
import ./sample_plans { SamplePlan, busy_plan, mission_day }
import ./timeline { Recorder }
import ./written_plans { to_json }

pub const flyby: Str = embed "../examples/flyby.json"

with main

// Runs the command on a file that holds this text, and returns its exit code.
pub fn run_on_json(source: Str, with_playback: Bool = false) -> u8 {
  io.save("plan.json", source)
  Env.arguments = if with_playback { ["--playback", "plan.json"] } else { ["plan.json"] }
  main()
}

pub fn run_on(plan: Plan, with_playback: Bool = false) -> u8 {
  run_on_json(to_json(plan), with_playback)
}

test "a mistake in the plan is reported, and nothing is printed" {
  expect run_on_json(flyby.replace(`"start": 3000`, `"start": 1500`)) == 2
  expect Stdout.out == "" and Log.lines == ["downlink: two windows overlap at 1500 s"]
}

test "a priority that isn't a whole number from 1 to 9 is refused by name" {
  number = each("0", "10", "-1", "2.5", "4294967297", "1e30")
  expect run_on_json(flyby.replace(`"stored": 300`, "\"priority\": {number}")) == 2
  expect Stdout.out == "" and Log.lines[0].contains("priority")
}

test "carrying out the printed amounts does just what the report says" (sample: SamplePlan) {
  plan = sample.plan()
  exit_code = run_on(plan)
  if plain_periods(plan) is none {
    expect exit_code == 2 and Stdout.out == ""
    return
  }

  printed = read_report(Stdout.out.utf8_lossy())
  probe = follow_table(plan, printed.transmissions)
  expect printed.new_replay == probe.replay_rows()
  expect printed.losses == probe.loss_rows()
  expect printed.verdict == probe.verdict()
  expect exit_code == if probe.lost() == 0 { 0 } else { 1 }

  old_probe = follow_old_rule(plan)
  expect printed.old_replay == old_probe.replay_rows()
  expect printed.priorities == probe.priority_rows(old_probe)
  expect probe.lost() <= old_probe.lost()
  if unavoidable_loss(plan) is some(p) { expect old_probe.first_loss is some(old_p) and old_p <= p }
}

// Returns the table that --playback adds. The option mustn't change anything else.
fn playback_table(plan: Str, exit_code: u8) -> Text {
  Stdout.out.clear()
  expect run_on_json(plan) == exit_code
  before = "{Stdout.out.utf8_lossy()}\nPlayback commands\n"

  Stdout.out.clear()
  expect run_on_json(plan, with_playback: true) == exit_code
  expect Stdout.out.starts_with(before) and Log.lines.is_empty()
  Stdout.out[before.size..].utf8_lossy()
}

test "the most important recorder is played back first, and an empty one has no command" {
  plan = """
    \{
      "block_bits": 8,
      "recorders": [
        \{"name": "camera", "capacity": 40, "stored": 30},
        \{"name": "radar", "capacity": 20, "stored": 15, "priority": 2},
        \{"name": "dust", "capacity": 10, "priority": 1}
      ],
      "observations": [],
      "windows": [\{"start": 100, "end": 130, "rate": 16}]
    }
    """

  expect playback_table(plan, exit_code: 0) == """
    window    start      end  recorder  blocks
         1  100.000  107.500     radar      15
         1  107.500  122.500    camera      30

    """
}

test "a recorder's amounts in a window are gathered into one command" {
  plan = """
    \{
      "block_bits": 8,
      "recorders": [
        \{"name": "camera", "capacity": 40, "stored": 30},
        \{"name": "radar", "capacity": 40}
      ],
      "observations": [
        \{"recorder": "radar", "start": 10, "end": 20, "rate": 8},
        \{"recorder": "camera", "start": 40, "end": 50, "rate": 32}
      ],
      "windows": [\{"start": 0, "end": 30, "rate": 8}, \{"start": 60, "end": 120, "rate": 8}]
    }
    """

  expect playback_table(plan, exit_code: 0) == """
    window    start      end  recorder  blocks
         1    0.000   30.000    camera      30
         2   60.000  100.000    camera      40
         2  100.000  110.000     radar      10

    """
}

test "recorders that share a priority go as listed, and times are rounded down" {
  plan = """
    \{
      "block_bits": 8,
      "recorders": [
        \{"name": "radar", "capacity": 4, "stored": 1},
        \{"name": "magnetometer", "capacity": 4, "stored": 1},
        \{"name": "camera", "capacity": 4, "stored": 1}
      ],
      "observations": [],
      "windows": [\{"start": 5, "end": 14, "rate": 3}]
    }
    """

  expect playback_table(plan, exit_code: 0) == """
    window   start     end      recorder  blocks
         1   5.000   7.666         radar       1
         1   7.666  10.333  magnetometer       1
         1  10.333  13.000        camera       1

    """
}

test "windows are numbered in order of time, even those that touch or send nothing" {
  plan = """
    \{
      "block_bits": 8,
      "recorders": [\{"name": "camera", "capacity": 50}],
      "observations": [\{"recorder": "camera", "start": 10, "end": 20, "rate": 24}],
      "windows": [
        \{"start": 50, "end": 60, "rate": 32},
        \{"start": 0, "end": 10, "rate": 8},
        \{"start": 40, "end": 50, "rate": 8},
        \{"start": 25, "end": 30, "rate": 0}
      ]
    }
    """

  expect playback_table(plan, exit_code: 0) == """
    window   start     end  recorder  blocks
         3  40.000  50.000    camera      10
         4  50.000  55.000    camera      20

    """
}

test "the commands come after the table of losses" {
  plan = """
    \{
      "block_bits": 8,
      "recorders": [
        \{"name": "camera", "capacity": 20, "priority": 9},
        \{"name": "radar", "capacity": 20, "priority": 2}
      ],
      "observations": [
        \{"recorder": "camera", "start": 0, "end": 10, "rate": 24},
        \{"recorder": "radar", "start": 0, "end": 10, "rate": 8}
      ],
      "windows": [\{"start": 20, "end": 40, "rate": 16}]
    }
    """

  expect playback_table(plan, exit_code: 1) == """
    window   start     end  recorder  blocks
         1  20.000  25.000     radar      10
         1  25.000  35.000    camera      20

    """
}

test "if nothing is sent, the table of commands has just its headings" {
  plan = """
    \{
      "block_bits": 8,
      "recorders": [\{"name": "camera", "capacity": 20, "stored": 5}],
      "observations": [],
      "windows": [\{"start": 0, "end": 7, "rate": 1}]
    }
    """

  expect playback_table(plan, exit_code: 0) == """
    window  start  end  recorder  blocks

    """
}

test "commands' times are exact with the largest numbers" {
  plan = """
    \{
      "block_bits": 4000000000,
      "recorders": [
        \{"name": "camera", "capacity": 200, "stored": 100},
        \{"name": "radar", "capacity": 400, "stored": 200, "priority": 1}
      ],
      "observations": [],
      "windows": [\{"start": 4294967000, "end": 4294967295, "rate": 4294967295}]
    }
    """

  expect playback_table(plan, exit_code: 0) == """
    window           start             end  recorder  blocks
         1  4294967000.000  4294967186.264     radar     200
         1  4294967186.264  4294967279.396    camera     100

    """
}

test "a plan that's refused gets no commands" {
  plan = """
    \{
      "block_bits": 8,
      "recorders": [\{"name": "camera", "capacity": 20, "stored": 5}],
      "observations": [],
      "windows": [\{"start": 0, "end": 10, "rate": 8}, \{"start": 9, "end": 20, "rate": 8}]
    }
    """

  expect run_on_json(plan, with_playback: true) == 2
  expect Stdout.out == "" and Log.lines == ["downlink: two windows overlap at 9 s"]
}

// In the next tests, one command for each recorder from the window's start would break a rule.

const late_radar = """
  \{
    "block_bits": 8,
    "recorders": [
      \{"name": "camera", "capacity": 40, "stored": 15},
      \{"name": "radar", "capacity": 40, "priority": 1}
    ],
    "observations": [
      \{"recorder": "radar", "start": 20, "end": 30, "rate": 8},
      \{"recorder": "camera", "start": 60, "end": 70, "rate": 8},
      \{"recorder": "radar", "start": 60, "end": 70, "rate": 4}
    ],
    "windows": [\{"start": 0, "end": 30, "rate": 8}, \{"start": 80, "end": 100, "rate": 8}]
  }
  """

test "a command doesn't come before its blocks are recorded, and other windows are as usual" {
  expect playback_table(late_radar, exit_code: 0) == """
    window   start     end  recorder  blocks
         1   0.000  15.000    camera      15
         1  20.000  30.000     radar      10
         2  80.000  85.000     radar       5
         2  85.000  95.000    camera      10

    """
}

test "a pause keeps a window's commands gathered and in order, if there's time for it" {
  plan = late_radar.replace(`0, "end": 30, "rate": 8}, `, `0, "end": 50, "rate": 16}, `)
  expect playback_table(plan, exit_code: 0).starts_with("""
    window   start     end  recorder  blocks
         1  25.000  30.000     radar      10
         1  30.000  37.500    camera      15
         2
    """)
}

test "if there isn't, a less important recorder uses the time before the recording" {
  plan = late_radar.replace(`0, "end": 30, "rate": 8}, `, `0, "end": 30, "rate": 40}, `)
  expect playback_table(plan, exit_code: 0).starts_with("""
    window   start     end  recorder  blocks
         1   0.000   3.000    camera      15
         1  28.000  30.000     radar      10
         2
    """)
}

// If the radar went first, the camera would lose 10 blocks, or be 75% full and not 50%.
test "a recorder doesn't overflow, or pass its highest fill, while a more important one sends" {
  (capacity, radar_rate) = each((20, 24), (40, 8))
  plan = """
    \{
      "block_bits": 8,
      "recorders": [
        \{"name": "camera", "capacity": {capacity}, "stored": 20},
        \{"name": "radar", "capacity": 40, "stored": 20, "priority": 1}
      ],
      "observations": [
        \{"recorder": "camera", "start": 0, "end": 4, "rate": 8},
        \{"recorder": "camera", "start": 4, "end": 10, "rate": 8},
        \{"recorder": "radar", "start": 30, "end": 40, "rate": {radar_rate}}
      ],
      "windows": [\{"start": 0, "end": 20, "rate": 8}]
    }
    """

  expect playback_table(plan, exit_code: 0) == """
    window   start     end  recorder  blocks
         1   0.000  10.000    camera      10
         1  10.000  20.000     radar      10

    """
}

test "the commands keep the rules, and are back to back unless that breaks one" (
  sample: SamplePlan,
) {
  expect_right_commands(sample.plan())
}

test "the commands are safe when recorders record all through their windows" (seed: u64) {
  expect_no_warning(busy_plan(seed))
}

test "a mission's commands are safe, in a window of many periods and on a fast link" (seed: u64) {
  expect_no_warning(mission_day(seed, block_bits: each(8, 8000)))
}

fn expect_no_warning(plan: Plan) {
  expect_right_commands(plan)
  expect not Stdout.out.contains("Warning")
}

type FewTimes = List<u32> where it.size <= 6

test "the commands are exact with any 32-bit numbers" (
  block_bits: BlockBits,
  window: Span,
  times: FewTimes,
  rate: u32,
  stored: u16,
) {
  recorders = List.filled_by(2, r => Recorder { name: "r{r}", capacity: 100_000, stored })
  edges = Set.of(times).keys().sorted()
  observations = List.filled_by(max(edges.size - 1, 0), at => {
    NamedObservation { recorder: "r{at % 2}", start: edges[at], end: edges[at + 1], rate }
  })

  expect_right_commands(Plan { block_bits, recorders, observations, windows: [window] })
}

fn expect_right_commands(plan: Plan) {
  exit_code = run_on(plan)
  if plain_periods(plan) is none {
    expect run_on(plan, with_playback: true) == 2 and Stdout.out == ""
    return
  }

  printed = read_report(Stdout.out.utf8_lossy())
  check_commands(plan, printed, playback_table(to_json(plan), exit_code))
}

// In the next tests, what matters happens inside a period.

test "a small recorder is played back each time that it fills" {
  plan = """
    \{
      "block_bits": 8,
      "recorders": [\{"name": "a", "capacity": 20}],
      "observations": [\{"recorder": "a", "start": 10, "end": 110, "rate": 8}],
      "windows": [\{"start": 0, "end": 200, "rate": 80}]
    }
    """

  expect playback_table(plan, exit_code: 0) == """
    window    start      end  recorder  blocks
         1   30.000   32.200         a      22
         1   52.000   54.200         a      22
         1   74.000   76.200         a      22
         1   96.000   98.200         a      22
         1  108.800  110.000         a      12

    """
}

test "a recorder doesn't overflow while it waits its turn" {
  plan = """
    \{
      "block_bits": 8,
      "recorders": [
        \{"name": "a", "capacity": 1000, "stored": 900},
        \{"name": "b", "capacity": 100, "stored": 80}
      ],
      "observations": [\{"recorder": "b", "start": 0, "end": 100, "rate": 8}],
      "windows": [\{"start": 0, "end": 100, "rate": 80}]
    }
    """

  expect playback_table(plan, exit_code: 0) == """
    window   start      end  recorder  blocks
         1   0.000    8.800         b      88
         1   8.800   91.500         a     827
         1  91.500  100.000         b      85

    """
}

test "a window that's rearranged loses nothing by it" {
  plan = """
    \{
      "block_bits": 8,
      "recorders": [
        \{"name": "a", "capacity": 100, "stored": 100, "priority": 1},
        \{"name": "b", "capacity": 60, "stored": 50, "priority": 2},
        \{"name": "c", "capacity": 10000, "stored": 100, "priority": 9}
      ],
      "observations": [
        \{"recorder": "c", "start": 0, "end": 10, "rate": 80},
        \{"recorder": "b", "start": 10, "end": 30, "rate": 40}
      ],
      "windows": [\{"start": 0, "end": 30, "rate": 80}]
    }
    """

  expect playback_table(plan, exit_code: 0) == """
    window   start     end  recorder  blocks
         1   0.000  10.000         c     100
         1  10.000  20.000         b     100
         1  20.000  30.000         a     100

    """
}

test "a command waits until it won't overtake its recording" {
  plan = """
    \{
      "block_bits": 8,
      "recorders": [\{"name": "camera", "capacity": 500}],
      "observations": [\{"recorder": "camera", "start": 0, "end": 100, "rate": 8}],
      "windows": [\{"start": 0, "end": 200, "rate": 80}]
    }
    """

  expect playback_table(plan, exit_code: 0) == """
    window   start      end  recorder  blocks
         1  90.000  100.000    camera     100

    """
}

test "it waits even if its window is a single period" {
  plan = """
    \{
      "block_bits": 8,
      "recorders": [\{"name": "camera", "capacity": 100}],
      "observations": [\{"recorder": "camera", "start": 0, "end": 100, "rate": 8}],
      "windows": [\{"start": 0, "end": 100, "rate": 80}]
    }
    """

  expect playback_table(plan, exit_code: 0) == """
    window   start      end  recorder  blocks
         1  90.000  100.000    camera     100

    """
}

test "only the command that would overtake its recording waits" {
  plan = """
    \{
      "block_bits": 8,
      "recorders": [
        \{"name": "wide camera", "capacity": 40, "stored": 30, "priority": 1},
        \{"name": "radar", "capacity": 500}
      ],
      "observations": [\{"recorder": "radar", "start": 0, "end": 100, "rate": 8}],
      "windows": [\{"start": 0, "end": 200, "rate": 32}]
    }
    """

  expect playback_table(plan, exit_code: 0) == """
    window   start      end     recorder  blocks
         1   0.000    7.500  wide camera      30
         1  75.000  100.000        radar     100

    """
}

// The camera's seventh block is recorded at 28.625 s, and seven take 9.625 s to send.
test "a command waits no longer than the first whole second that will do" {
  plan = """
    \{
      "block_bits": 11,
      "recorders": [
        \{"name": "camera", "capacity": 3},
        \{"name": "radar", "capacity": 7, "stored": 1, "priority": 2}
      ],
      "observations": [
        \{"recorder": "camera", "start": 18, "end": 41, "rate": 8},
        \{"recorder": "radar", "start": 4, "end": 7, "rate": 6},
        \{"recorder": "radar", "start": 1, "end": 20, "rate": 10}
      ],
      "windows": [\{"start": 0, "end": 30, "rate": 8}, \{"start": 38, "end": 44, "rate": 24}]
    }
    """

  expect playback_table(plan, exit_code: 1).starts_with("""
    window   start     end  recorder  blocks
         1   0.000  17.875     radar      13
         1  19.000  28.625    camera       7
         2
    """)
}

test "a recorder that's just full when its turn comes isn't moved" {
  plan = """
    \{
      "block_bits": 8,
      "recorders": [
        \{"name": "camera", "capacity": 100, "stored": 100, "priority": 1},
        \{"name": "radar", "capacity": 80, "stored": 60}
      ],
      "observations": [\{"recorder": "radar", "start": 0, "end": 20, "rate": 16}],
      "windows": [\{"start": 0, "end": 20, "rate": 80}]
    }
    """

  expect playback_table(plan, exit_code: 0) == """
    window   start     end  recorder  blocks
         1   0.000  10.000    camera     100
         1  10.000  20.000     radar     100

    """
}

test "a command waits for its recording after a loss too" {
  plan = """
    \{
      "block_bits": 8,
      "recorders": [\{"name": "camera", "capacity": 20}],
      "observations": [
        \{"recorder": "camera", "start": 0, "end": 10, "rate": 24},
        \{"recorder": "camera", "start": 30, "end": 40, "rate": 8}
      ],
      "windows": [\{"start": 10, "end": 20, "rate": 16}, \{"start": 30, "end": 40, "rate": 40}]
    }
    """

  expect playback_table(plan, exit_code: 1) == """
    window   start     end  recorder  blocks
         1  10.000  20.000    camera      20
         2  38.000  40.000    camera      10

    """
}

test "a window that would need too many commands gets a warning" {
  plan = """
    \{
      "block_bits": 8,
      "recorders": [\{"name": "camera", "capacity": 1, "stored": 1}],
      "observations": [\{"recorder": "camera", "start": 100, "end": 200, "rate": 8000}],
      "windows": [\{"start": 0, "end": 10, "rate": 8}, \{"start": 100, "end": 200, "rate": 80000}]
    }
    """

  expect playback_table(plan, exit_code: 0) == """
    window    start      end  recorder  blocks
         1    0.000    1.000    camera       1
         2  100.000  110.000    camera  100000

    Warning: the commands for window 2 can lose blocks or run ahead of a recording.

    """
}

// One command would have to start at 8.5714 s. From 8.571 s it would get four blocks ahead.
test "on a fast link, a second pause keeps a command from running ahead" {
  plan = """
    \{
      "block_bits": 8,
      "recorders": [\{"name": "camera", "capacity": 1000000}],
      "observations": [\{"recorder": "camera", "start": 0, "end": 10, "rate": 80000}],
      "windows": [\{"start": 0, "end": 10, "rate": 560000}]
    }
    """

  expect playback_table(plan, exit_code: 0) == """
    window  start     end  recorder  blocks
         1  8.571   9.998    camera   99930
         1  9.999  10.000    camera      70

    """
}

test "a billion blocks aren't chosen one at a time while two slow recorders are full" {
  plan = """
    \{
      "block_bits": 100,
      "recorders": [
        \{"name": "health", "capacity": 1, "stored": 1, "priority": 1},
        \{"name": "mag", "capacity": 1, "stored": 1, "priority": 1},
        \{"name": "camera", "capacity": 1000000000, "stored": 1000000000}
      ],
      "observations": [
        \{"recorder": "health", "start": 0, "end": 100, "rate": 1},
        \{"recorder": "mag", "start": 0, "end": 100, "rate": 1},
        \{"recorder": "camera", "start": 0, "end": 100, "rate": 1000000000}
      ],
      "windows": [\{"start": 0, "end": 100, "rate": 1000000000}]
    }
    """

  expect_no_warning(json.decode<Plan>(plan))
}

// A recorder that holds one block can send two in a command.
fn plan_for_one_block_recorder(seconds: Int) -> Text {
  """
    \{
      "block_bits": 8,
      "recorders": [\{"name": "camera", "capacity": 1}],
      "observations": [\{"recorder": "camera", "start": 0, "end": {2 * seconds}, "rate": 8}],
      "windows": [
        \{"start": {seconds}, "end": {2 * seconds}, "rate": 80},
        \{"start": 0, "end": {seconds}, "rate": 80}
      ]
    }
    """
}

test "a recorder can have 1,000 commands in each period" {
  table = playback_table(plan_for_one_block_recorder(1999), exit_code: 0)
  expect table.lines().size == 1 + 2 * 1000 and not table.contains("Warning")
}

test "each window that would need more gets a warning, in order" {
  expect playback_table(plan_for_one_block_recorder(2001), exit_code: 0) == """
    window     start       end  recorder  blocks
         1     0.000   200.100    camera    2001
         2  2001.000  2201.100    camera    2001

    Warning: the commands for window 1 can lose blocks or run ahead of a recording.
    Warning: the commands for window 2 can lose blocks or run ahead of a recording.

    """
}

test "a name that's empty, padded or has a control character is refused, and is shown" {
  (first, second, shown) = each(
    ("cam", " cam", `" cam"`),
    ("cam ", "cam", `"cam "`),
    ("radar", `a\tb`, `"a\x09b"`),
    (`a\nb`, `a\tb`, `"a\x0ab"`),
    ("radar", "", `""`),
  )

  plan = """
    \{
      "block_bits": 8,
      "recorders": [
        \{"name": "{first}", "capacity": 10, "stored": 2},
        \{"name": "{second}", "capacity": 10, "stored": 2}
      ],
      "observations": [],
      "windows": [\{"start": 0, "end": 10, "rate": 8}]
    }
    """

  exit_code = if each(true, false) {
    run_on_json(plan, with_playback: true)
  } else {
    run_on_json(plan)
  }

  expect exit_code == 2 and Stdout.out == ""
  expect Log.lines.size == 1 and Log.lines[0].contains("name {shown}")
}
