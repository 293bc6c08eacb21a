// Helpers that run the whole command, and tests of how it reads a plan or refuses one. Its output
// is tested in report.tests, playback.tests, interleave.tests and whole_runs.tests.
import system { FakeStdin }
import ./written_plans { observation, plan_of, recorder, to_json, window }

pub const flyby: Str = embed "../examples/flyby.json"

with main

// Runs the command on a file that holds this text, and returns its exit code.
pub fn run_on_json(source: Str, with_playback: Bool = false) -> u8 {
  io.save("plan.json", source)
  Env.arguments = if with_playback { ["--playback", "plan.json"] } else { ["plan.json"] }
  main()
}

pub fn run_on(plan: Plan, with_playback: Bool = false) -> u8 {
  run_on_json(to_json(plan), with_playback)
}

// Returns the table that --playback adds. The option mustn't change anything else.
pub fn playback_table(plan: Plan, exit_code: u8) -> Text {
  Stdout.out.clear()
  expect run_on(plan) == exit_code
  before = "{Stdout.out.utf8_lossy()}\nPlayback commands\n"

  Stdout.out.clear()
  expect run_on(plan, with_playback: true) == exit_code
  expect Stdout.out.starts_with(before) and Log.lines.is_empty()
  Stdout.out[before.size..].utf8_lossy()
}

test "a plan can come from standard input" with Stdin = FakeStdin.new(flyby) {
  expect run_on_json(flyby) == 0
  report = Stdout.out.utf8_lossy()

  Stdout.out.clear()
  Env.arguments = ["--playback", "-"]
  expect main() == 0
  expect Stdout.out == """
    {report}
    Playback commands
    window     start       end  recorder  blocks
         1  1000.000  1600.000    camera     300
         2  3000.000  3800.000    camera     800
         2  3800.000  4000.000     radar     200

    """
}

test "a mistake in the plan is reported, and nothing is printed" {
  expect run_on_json(flyby.replace(`"start": 3000`, `"start": 1500`)) == 2
  expect Stdout.out == "" and Log.lines == ["downlink: two windows overlap at 1500 s"]
}

test "an observation has to spell its recorder's name exactly" {
  plan = plan_of(
    [recorder("camera", capacity: 10)],
    [observation("Camera", 0, 10, rate: 8)],
    [window(0, 10, rate: 8)],
  )

  expect run_on(plan) == 2
  expect Stdout.out == "" and Log.lines == ["downlink: there's no recorder named Camera"]
}

test "a priority that isn't a whole number from 1 to 9 is refused by name" {
  number = each("0", "10", "-1", "2.5", "4294967297", "1e30")
  expect run_on_json(flyby.replace(`"stored": 300`, "\"priority\": {number}")) == 2
  expect Stdout.out == "" and Log.lines[0].contains("priority")
}

test "a plan that's refused gets no commands" {
  plan = plan_of(
    [recorder("camera", capacity: 20, stored: 5)],
    [],
    [window(0, 10, rate: 8), window(9, 20, rate: 8)],
  )

  expect run_on(plan, with_playback: true) == 2
  expect Stdout.out == "" and Log.lines == ["downlink: two windows overlap at 9 s"]
}

test "a name that's empty, padded or has a control character is refused, and is shown" {
  (first, second, shown) = each(
    ("cam", " cam", `" cam"`),
    ("cam ", "cam", `"cam "`),
    ("radar", `a\tb`, `"a\x09b"`),
    (`a\nb`, `a\tb`, `"a\x0ab"`),
    ("radar", "", `""`),
  )

  plan = plan_of(
    [recorder(first, capacity: 10, stored: 2), recorder(second, capacity: 10, stored: 2)],
    [],
    [window(0, 10, rate: 8)],
  )

  exit_code = run_on(plan, with_playback: each(true, false))
  expect exit_code == 2 and Stdout.out == ""
  expect Log.lines.size == 1 and Log.lines[0].contains("name {shown}")
}
