// The command: it reads a scenario, runs it and prints the report.
import cli
import io
import system
import ./report
import ./scenario { Invalid, Percent, Scenario, Span }
import ./simulation

// Simulates download mirrors that trade busy files to make their monthly allowances last.
data Options {
  file: cli.File?,                    // a scenario in JSON, in place of the built-in example
  seed: Int = 1,                      // chooses the requests and the faults
  report_delay: Span?,                // how late usage reports are, such as 6h
  loss: Percent?,                     // the percentage of messages lost and copies broken
  crashes: u16 = 0,                   // how many crashes to add, at random
  no_handovers: Bool,                 // leave every file where it starts
  mirrors_per_file: MirrorCount = 1,  // start each file on at least this many mirrors
}

type MirrorCount = Int where it >= 1, "must be at least 1"

Options is cli.Cli { file as "SCENARIO", report_delay as "--report-delay TIME" }

fn load(options: Options) -> Scenario {
  source = if options.file is some(file) { io.read(file.path()) } else { copy scenario.example }
  var plan = scenario.parse(source)
  if options.report_delay is some(delay) { plan.network.report_delay = delay }
  if options.loss is some(percent) { plan.network.loss_percent = percent }
  if options.mirrors_per_file > plan.mirrors.size {
    mirrors = plan.mirrors.size.with_noun("mirror", "mirrors")
    fail Invalid { reason: "--mirrors-per-file is more than the scenario's {mirrors}" }
  }

  plan.top_up_mirrors(options.mirrors_per_file)
  plan.add_crashes(options.crashes, options.seed)
  plan
}

fn simulate_and_report(plan: Scenario, options: Options) -> Text {
  alone = simulation.run(plan, options.seed, with_handovers: false)
  if options.no_handovers { return report.write(plan, alone, none) }
  report.write(plan, simulation.run(plan, options.seed, with_handovers: true), alone)
}

fn main() -> u8 {
  options = cli.read<Options>("mirrors") catch e { return cli.report(e) }
  plan = load(options) catch e {
    return match e {
      io.Error(error) => io.report(2, "mirrors: {error}")
      Invalid(invalid) => io.report(2, "mirrors: {system.unquoted_line(invalid.reason)}")
    }
  }

  text = simulate_and_report(plan, options)
  io.with_stdout(add => add(text)) catch e {
    return io.report(3, "mirrors: the report is incomplete: {e}")
  }

  0
}
