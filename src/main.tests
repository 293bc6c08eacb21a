import system { FakeDisk, FakeEnv, FakeLog, FakeStdout }
import ./printed_report { follow_table, read_report }
import ./sample_plans { SamplePlan, plain_periods, to_json }

const flyby: Str = embed "../examples/flyby.json"

with Env = FakeEnv.new(),
  Fs, Disk = FakeDisk.new(),
  Log = FakeLog.new(),
  Stdout, Console = FakeStdout.new()

fn run_on(plan: Str) -> u8 {
  io.save("plan.json", plan)
  Env.arguments = ["plan.json"]
  main()
}

test "only the new plan makes room for the flyby's pictures" {
  expect run_on(flyby) == 0
  expect Stdout.out == """
    The new plan loses nothing.

    Blocks to transmit
    period  start   end  capacity  camera  radar
         2   1000  1600       300     300      0
         5   3000  4000      1000     800    200

    Replay of the new plan
    recorder  produced  sent  stored  lost  highest fill
    camera        1100  1100       0     0         80.0%
    radar          400   200     200     0         80.0%
    (all)         1500  1300     200     0         80.0%

    Replay of the old plan (fullest first)
    recorder  produced  sent  stored  lost  highest fill
    camera        1100   944      89    67        100.0%
    radar          400   356      44     0         80.0%
    (all)         1500  1300     133    67        100.0%

    """
}

test "pictures that overflow an empty recorder are lost in their own period" {
  expect run_on(flyby.replace("6400", "8008")) == 1
  expect Stdout.out.starts_with("Loss cannot be avoided in period 4, from 2000 s to 3000 s.\n")
  expect Stdout.out.contains("(all)         1701  1300     400     1        100.0%")
}

test "a mistake in the plan is reported, and nothing is printed" {
  expect run_on(flyby.replace(`"start": 3000`, `"start": 1500`)) == 2
  expect Stdout.out == "" and Log.lines == ["downlink: two windows overlap at 1500 s"]
}

test "carrying out the printed amounts does just what the report says" (sample: SamplePlan) {
  plan = sample.plan()
  exit_code = run_on(to_json(plan))
  if plain_periods(plan) is none {
    expect exit_code == 2 and Stdout.out == ""
    return
  }

  printed = read_report(Stdout.out.utf8_lossy())
  probe = follow_table(plan, printed.transmissions)
  expect printed.new_replay == probe.replay_rows()
  expect printed.verdict == probe.verdict()
  expect exit_code == if probe.lost() == 0 { 0 } else { 1 }
}
