// Runs the whole command on drawn plans, and has the models judge what it prints.
import ./legacy { BlockBits, Span }
import ./main { playback_table, run_on }
import ./plain_volumes { plain_periods }
import ./plan { NamedObservation, Plan }
import ./printed_commands { check_commands }
import ./printed_report { follow_old_rule, follow_table, read_report, unavoidable_loss }
import ./sample_plans { SamplePlan, busy_plan, mission_day }
import ./timeline { Recorder }

with main

// Puts the commands through all of the checks in printed_commands.tests, unless the plan has too
// many blocks and has to be refused.
fn expect_right_commands(plan: Plan) {
  exit_code = run_on(plan)
  if plain_periods(plan) is none {
    expect run_on(plan, with_playback: true) == 2 and Stdout.out == ""
    return
  }

  printed = read_report(Stdout.out.utf8_lossy())
  check_commands(plan, printed, playback_table(plan, exit_code))
}

pub fn expect_no_warning(plan: Plan) {
  expect_right_commands(plan)
  expect not Stdout.out.contains("Warning")
}

test "carrying out the printed amounts does just what the report says" (sample: SamplePlan) {
  plan = sample.plan()
  exit_code = run_on(plan)
  if plain_periods(plan) is none {
    expect exit_code == 2 and Stdout.out == ""
    return
  }

  printed = read_report(Stdout.out.utf8_lossy())
  probe = follow_table(plan, printed.transmissions)
  expect printed.new_replay == probe.replay_rows()
  expect printed.losses == probe.loss_rows()
  expect printed.verdict == probe.verdict()
  expect exit_code == if probe.lost() == 0 { 0 } else { 1 }

  old_probe = follow_old_rule(plan)
  expect printed.old_replay == old_probe.replay_rows()
  expect printed.priorities == probe.priority_rows(old_probe)
  expect probe.lost() <= old_probe.lost()
  if unavoidable_loss(plan) is some(p) { expect old_probe.first_loss is some(old_p) and old_p <= p }
}

test "commands keep the rules, and have the right layouts and warnings" (sample: SamplePlan) {
  expect_right_commands(sample.plan())
}

test "the commands are safe when recorders record all through their windows" (seed: u64) {
  expect_no_warning(busy_plan(seed))
}

test "a mission's commands are safe, in a window of many periods and on a fast link" (seed: u64) {
  expect_no_warning(mission_day(seed, block_bits: each(8, 8000)))
}

type FewTimes = List<u32> where it.size <= 6

test "the commands are exact with any 32-bit numbers" (
  block_bits: BlockBits,
  window: Span,
  times: FewTimes,
  rate: u32,
  stored: u16,
) {
  recorders = List.filled_by(2, r => Recorder { name: "r{r}", capacity: 100_000, stored })
  edges = Set.of(times).keys().sorted()
  observations = List.filled_by(max(edges.size - 1, 0), at => {
    NamedObservation { recorder: "r{at % 2}", start: edges[at], end: edges[at + 1], rate }
  })

  expect_right_commands(Plan { block_bits, recorders, observations, windows: [window] })
}
