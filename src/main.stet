import cli
import io
import system
import ./station { km_text }

// Simulates drones that share the inspection of a long fence.
data Options {
  station: cli.File,  // a JSON file with the fence, the chargers and the drones
}

Options is cli.Cli { station as "STATION" }

fn report_for(options: Options) -> Text {
  briefing = station.parse(io.read(options.station.path())).briefing()
  var report = ""
  for section, holder in briefing.opening_holders {
    report.add("km {km_text(briefing.fence.posts[section])}: {briefing.drones[holder].name}\n")
  }

  report
}

fn main() -> u8 {
  options = cli.read<Options>("fenceline") catch e { return cli.report(e) }
  report = report_for(options) catch e {
    return match e {
      station.Invalid(invalid) => io.report(1, "fenceline: {system.unquoted_line(invalid.message)}")
      io.Error(reason) => io.report(2, "fenceline: {reason}")
    }
  }

  io.write_stdout(report) catch e { return io.report(3, "fenceline: output was lost: {e}") }
  0
}
