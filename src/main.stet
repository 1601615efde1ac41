import cli
import io
import system
import ./report
import ./simulation
import ./station

// Simulates drones that share the inspection of a long fence.
data Options {
  station: cli.File,  // a JSON file with the fence, the chargers and the drones
  seed: Int = 1,      // chooses which radio messages are lost, late or repeated
}

Options is cli.Cli { station as "STATION" }

fn report_for(options: Options) -> Text {
  plan = station.parse(io.read(options.station.path()))
  report.text(plan, simulation.run(plan, options.seed))
}

fn main() -> u8 {
  options = cli.read<Options>("fenceline") catch e { return cli.report(e) }
  output = report_for(options) catch e {
    return match e {
      station.Invalid(invalid) => io.report(1, "fenceline: {system.unquoted_line(invalid.message)}")
      io.Error(reason) => io.report(2, "fenceline: {reason}")
    }
  }

  io.write_stdout(output) catch e { return io.report(3, "fenceline: output was lost: {e}") }
  0
}
