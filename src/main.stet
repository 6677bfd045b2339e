// signup-funnel STEP STEP... --within DURATION
//
// ANALYTICS_URL and ACCOUNTS_URL say where the two exports are, and ANALYTICS_TOKEN and
// ACCOUNTS_TOKEN are their tokens.
import cli
import io
import ./exports { Servers }
import ./funnel { Funnel, Steps, TimeLimit }
import ./report

// Shows, week by week, how far newcomers get through the steps of signing up.
data Options {
  steps: Steps,       // the name of each step's event, in order
  within: TimeLimit,  // how long a visitor has from the first step, such as 14d or 36h
}

Options is cli.Cli { steps as "STEP", within as "--within DURATION" }

fn Options.funnel(self) -> Funnel {
  claim result.steps == @steps and result.time_limit == @within

  Funnel { steps: @steps, time_limit: @within }
}

fn main() -> u8 {
  // The start of the run is what the clock said before the download began.
  claim before Servers.download(_, _, started) { Clock.now returned started }

  // A download that fails never becomes a report.
  claim before io.write_stdout(_) { Servers.download returned _ }

  // What's printed is the report on that download, for the funnel that was asked for.
  claim before io.write_stdout(text) {
    any cli.read<Options> returned options {
      any Servers.download(_, steps, _) returned downloaded {
        steps == options.steps and text == report.assemble(options.funnel(), downloaded).text()
      }
    }
  }

  // Unless it stops at the command line, it only exits with 0 if the whole report was written.
  claim if result == 0 { cli.read<Options> failed _ or io.write_stdout returned _ }

  // There's no other way to print a report. The two from cli only print the help.
  claim never uses Stdout except [io.write_stdout, cli.read, cli.report]

  options = cli.read<Options>("signup-funnel") catch e { return cli.report(e) }
  servers = Servers.from_env() catch e { return io.report(2, "signup-funnel: {e}") }
  downloaded = servers.download(options.steps, Clock.now()) catch e {
    return io.report(1, "signup-funnel: {e.message}")
  }

  assembled = report.assemble(options.funnel(), downloaded)
  for step in assembled.unseen_steps {
    Log.line("signup-funnel: no event is named {step}, so check its spelling")
  }

  io.write_stdout(assembled.text()) catch e {
    return io.report(3, "signup-funnel: the report is incomplete: {e}")
  }

  0
}
