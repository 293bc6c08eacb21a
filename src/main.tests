import system { FakeDisk, FakeEnv, FakeLog, FakeStdout }

const flyby: Str = embed "../examples/flyby.json"

with Env = FakeEnv.new(),
  Fs, Disk = FakeDisk.new(),
  Log = FakeLog.new(),
  Stdout, Console = FakeStdout.new()

fn run_on(plan: Str) -> u8 {
  io.save("plan.json", plan)
  Env.arguments = ["plan.json"]
  main()
}

test "the old rule doesn't make room for the flyby's pictures" {
  expect run_on(flyby) == 0
  expect Stdout.out == """
    recorder  produced  sent  stored  lost  highest fill
    camera        1100   944      89    67        100.0%
    radar          400   356      44     0         80.0%
    (all)         1500  1300     133    67        100.0%

    """
}

test "a mistake in the plan is reported, and nothing is printed" {
  expect run_on(flyby.replace(`"start": 3000`, `"start": 1500`)) == 2
  expect Stdout.out == "" and Log.lines == ["downlink: two windows overlap at 1500 s"]
}
