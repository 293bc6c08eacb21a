import system { FakeDisk, FakeEnv, FakeLog, FakeStdout }
import ./printed_report { follow_old_rule, follow_table, read_report }
import ./sample_plans { SamplePlan, plain_periods, to_json }

const flyby: Str = embed "../examples/flyby.json"

with Env = FakeEnv.new(),
  Fs, Disk = FakeDisk.new(),
  Log = FakeLog.new(),
  Stdout, Console = FakeStdout.new()

fn run_on(plan: Str) -> u8 {
  io.save("plan.json", plan)
  Env.arguments = ["plan.json"]
  main()
}

test "only the new plan makes room for the flyby's pictures" {
  expect run_on(flyby) == 0
  expect Stdout.out == """
    The new plan loses nothing.

    Blocks to transmit
    period  start   end  capacity  camera  radar
         2   1000  1600       300     300      0
         5   3000  4000      1000     800    200

    Replay of the new plan
    recorder  produced  sent  stored  lost  highest fill
    camera        1100  1100       0     0         80.0%
    radar          400   200     200     0         80.0%
    (all)         1500  1300     200     0         80.0%

    Replay of the old plan (fullest first)
    recorder  produced  sent  stored  lost  highest fill
    camera        1100   944      89    67        100.0%
    radar          400   356      44     0         80.0%
    (all)         1500  1300     133    67        100.0%

    """
}

test "pictures that overflow an empty recorder are lost in their own period" {
  expect run_on(flyby.replace("6400", "8008")) == 1
  expect Stdout.out.starts_with("Loss cannot be avoided in period 4, from 2000 s to 3000 s.\n")
  expect Stdout.out.contains("(all)         1701  1300     400     1        100.0%")
}

// The camera needs all of the first window, and is still 5 blocks short of room. The old rule gives
// it only 25 of those 50 blocks. The magnetometer cuts that window in three, and pads a block.
const short_window = """
  \{
    "block_bits": 8,
    "recorders": [
      \{"name": "camera", "capacity": 100, "stored": 60},
      \{"name": "radar", "capacity": 50, "stored": 40},
      \{"name": "mag", "capacity": 30}
    ],
    "observations": [
      \{"recorder": "camera", "start": 60, "end": 70, "rate": 76},
      \{"recorder": "mag", "start": 20, "end": 30, "rate": 10},
      \{"recorder": "mag", "start": 100, "end": 110, "rate": 4}
    ],
    "windows": [\{"start": 80, "end": 100, "rate": 80}, \{"start": 0, "end": 50, "rate": 8}]
  }
  """

test "when loss can't be avoided, the whole report is still printed" {
  expect run_on(short_window) == 1
  expect Stdout.out == """
    Loss cannot be avoided in period 5, from 60 s to 70 s.

    Blocks to transmit
    period  start  end  capacity  camera  radar  mag
         1      0   20        20      20      0    0
         2     20   30        10      10      0    0
         3     30   50        20      20      0    0
         7     80  100       200     100     40   13

    Replay of the new plan
    recorder  produced  sent  stored  lost  highest fill
    camera         155   150       0     5        100.0%
    radar           40    40       0     0         80.0%
    mag             18    13       5     0         43.3%
    (all)          213   203       5     5        100.0%

    Replay of the old plan (fullest first)
    recorder  produced  sent  stored  lost  highest fill
    camera         155   125       0    30        100.0%
    radar           40    40       0     0         80.0%
    mag             18    13       5     0         43.3%
    (all)          213   178       5    30        100.0%

    Blocks that the new plan loses
    period  start  end  camera  radar  mag
         5     60   70       5      0    0

    """
}

test "every period that loses is listed, even without priorities" {
  plan = """
    \{
      "block_bits": 8,
      "recorders": [
        \{"name": "camera", "capacity": 10, "stored": 4},
        \{"name": "mag", "capacity": 10, "priority": 5}
      ],
      "observations": [
        \{"recorder": "camera", "start": 0, "end": 10, "rate": 8},
        \{"recorder": "camera", "start": 20, "end": 30, "rate": 8},
        \{"recorder": "mag", "start": 20, "end": 30, "rate": 12}
      ],
      "windows": [\{"start": 10, "end": 15, "rate": 8}]
    }
    """

  expect run_on(plan) == 1
  expect Stdout.out == """
    Loss cannot be avoided in period 1, from 0 s to 10 s.

    Blocks to transmit
    period  start  end  capacity  camera  mag
         2     10   15         5       5    0

    Replay of the new plan
    recorder  produced  sent  stored  lost  highest fill
    camera          24     5      10     9        100.0%
    mag             15     0      10     5        100.0%
    (all)           39     5      20    14        100.0%

    Replay of the old plan (fullest first)
    recorder  produced  sent  stored  lost  highest fill
    camera          24     5      10     9        100.0%
    mag             15     0      10     5        100.0%
    (all)           39     5      20    14        100.0%

    Blocks that the new plan loses
    period  start  end  camera  mag
         1      0   10       4    0
         4     20   30       5    5

    """
}

test "a mistake in the plan is reported, and nothing is printed" {
  expect run_on(flyby.replace(`"start": 3000`, `"start": 1500`)) == 2
  expect Stdout.out == "" and Log.lines == ["downlink: two windows overlap at 1500 s"]
}

test "a priority that isn't a whole number from 1 to 9 is refused by name" {
  number = each("0", "10", "-1", "2.5", "4294967297", "1e30")
  expect run_on(flyby.replace(`"stored": 300`, "\"priority\": {number}")) == 2
  expect Stdout.out == "" and Log.lines[0].contains("priority")
}

test "carrying out the printed amounts does just what the report says" (sample: SamplePlan) {
  plan = sample.plan()
  exit_code = run_on(to_json(plan))
  if plain_periods(plan) is none {
    expect exit_code == 2 and Stdout.out == ""
    return
  }

  printed = read_report(Stdout.out.utf8_lossy())
  probe = follow_table(plan, printed.transmissions)
  expect printed.new_replay == probe.replay_rows()
  expect printed.losses == probe.loss_rows()
  expect printed.verdict == probe.verdict()
  expect exit_code == if probe.lost() == 0 { 0 } else { 1 }

  old_probe = follow_old_rule(plan)
  expect printed.old_replay == old_probe.replay_rows()
  expect printed.priorities == probe.priority_rows(old_probe)
  expect probe.lost() <= old_probe.lost()
  if probe.first_loss is some(p) { expect old_probe.first_loss is some(old_p) and old_p <= p }
}

// The next two tests are examples of NOTES.md's rules about parts of a block.

test "a window that's cut in the middle of a block carries one fewer" {
  plan = """
    \{
      "block_bits": 100,
      "recorders": [\{"name": "camera", "capacity": 10, "stored": 10}, \{"name": "mag", "capacity": 9}],
      "observations": [
        \{"recorder": "mag", "start": 0, "end": 10, "rate": 1},
        \{"recorder": "camera", "start": 100, "end": 110, "rate": 100}
      ],
      "windows": [\{"start": 0, "end": 100, "rate": 10}]
    }
    """

  expect run_on(plan) == 0
  expect run_on(plan.replace(`"end": 10,`, `"end": 5,`)) == 1
}

test "a block can be sent while it's being recorded, but not with link time from before" {
  plan = """
    \{
      "block_bits": 100,
      "recorders": [\{"name": "mag", "capacity": 1}],
      "observations": [
        \{"recorder": "mag", "start": 0, "end": 10, "rate": 1},
        \{"recorder": "mag", "start": 20, "end": 30, "rate": 1}
      ],
      "windows": [\{"start": 0, "end": 10, "rate": 10}]
    }
    """

  expect run_on(plan) == 0
  expect run_on(plan.replace(`"mag", "start": 0`, `"mag", "start": 9`)) == 1
}
