import cli
import io
import ./comparison { compare }
import ./plan_file
import ./report

// Shares a probe's transmission windows among its recorders.
data Options {
  plan: cli.FileOrDash,  // the observation plan, in JSON, or - for standard input
}

Options is cli.Cli { plan as "PLAN" }

const exit_unavoidable_loss = 1
const exit_bad_input = 2
const exit_output_lost = 3

fn main() -> u8 {
  options = cli.read<Options>("downlink") catch e { return cli.report(e) }
  timeline = plan_file.parse(io.reader_or_stdin(options.plan.path()).read_all()) catch e {
    return io.report(exit_bad_input, "downlink: {e}")
  }

  plans = compare(timeline)
  io.write_stdout(report.render(timeline, plans)) catch e {
    return io.report(exit_output_lost, "downlink: the output is incomplete: {e}")
  }

  if plans.new_plan.first_loss is none { 0 } else { exit_unavoidable_loss }
}
