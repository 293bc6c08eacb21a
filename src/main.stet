import cli
import io
import ./legacy { Legacy }
import ./plan_file
import ./replay { replay }
import ./report

// Shares a probe's transmission windows among its recorders.
data Options {
  plan: cli.FileOrDash,  // the observation plan, in JSON, or - for standard input
}

Options is cli.Cli { plan as "PLAN" }

const exit_bad_input = 2
const exit_output_lost = 3

fn main() -> u8 {
  options = cli.read<Options>("downlink") catch e { return cli.report(e) }
  timeline = plan_file.parse(io.reader_or_stdin(options.plan.path()).read_all()) catch e {
    return io.report(exit_bad_input, "downlink: {e}")
  }

  accounts = replay(timeline, Legacy.fullest_first(timeline))
  io.write_stdout(report.accounts_table(timeline, accounts)) catch e {
    return io.report(exit_output_lost, "downlink: the output is incomplete: {e}")
  }

  0
}
