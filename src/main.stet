import cli
import io
import json
import ./best_plan
import ./command_rules { is_playback_of }
import ./comparison { compare, is_comparison_of }
import ./plan { Plan, are_volumes_of, has_clear_names, has_printable_names }
import ./plan_file
import ./plan_rules { keeps_to_plan, possible_schedules_keep_to_plan }
import ./playback
import ./report

// Shares a probe's transmission windows among its recorders.
data Options {
  plan: cli.FileOrDash,  // the observation plan, in JSON, or - for standard input
  playback: Bool,        // end the report with timed commands for each window
}

Options is cli.Cli { plan as "PLAN" }

const exit_unavoidable_loss = 1
const exit_bad_input = 2
const exit_output_lost = 3

// A report is only made of checked plans, and its amounts and commands keep to the plan that was
// read.
claim before report.render(timeline, plans, commands) {
  is_comparison_of(plans, timeline) and any json.decode_strict<Plan>(_) returned plan {
    has_clear_names(plan)
      and has_printable_names(plan)
      and are_volumes_of(timeline, plan)
      and keeps_to_plan(plan, timeline, plans.new_plan.schedule)
      and (if commands is some(windows) {
        is_playback_of(windows, plan, timeline, plans.new_plan.schedule)
      })
  }
}

fn main() -> u8 {
  // Unless the output is lost, the report is all that's printed, and the exit code says whether its
  // new plan loses anything. The codes are README.md's.
  claim every report.render(_, plans, _) returned text {
    lost = plans.new_plan.accounts.sum(account => account.lost)
    result == 3 or (io.printed() == text.bytes and result == if lost == 0 { 0 } else { 1 })
  }

  claim (result == 3) == io.write_stdout failed _

  // A plan that's refused gets no report, and every other one does.
  claim if plan_file.parse failed _ { result == 2 and io.write_stdout never called }
  claim not (plan_file.parse returned _) or report.render returned _

  options = cli.read<Options>("downlink") catch e { return cli.report(e) }
  (plan, timeline) = plan_file.parse(io.reader_or_stdin(options.plan.path()).read_all()) catch e {
    return io.report(exit_bad_input, "downlink: {e}")
  }

  plans = compare(timeline)
  proof possible_schedules_keep_to_plan(plan, timeline, plans.new_plan.schedule)

  commands = if options.playback {
    playback.commands_for(plan, timeline, plans.new_plan)
  } else {
    none
  }

  io.write_stdout(report.render(timeline, plans, commands)) catch e {
    return io.report(exit_output_lost, "downlink: the output is incomplete: {e}")
  }

  proof best_plan.verdict_matches_accounts(plans.new_plan, timeline)
  if plans.new_plan.loss is none { 0 } else { exit_unavoidable_loss }
}
