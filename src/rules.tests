// Whole runs, each watched for any breach of the rules in NOTES.md.
import ./expected { check_report }
import ./report
import ./simulation
import ./sketch { DroneSketch, Sketch, drawn }
import ./station { Station }
import ./watcher { watch }

// Every loss and outage is over in the first 12 hours, which leaves the survivors time to recover.
const hours = 48

fn check_run(station: Station, seed: Int) {
  watcher = watch(station, seed)
  check_report(report.text(station, simulation.run(station, seed)), watcher)
}

test "no rule is broken, whichever drones and messages are lost" (sketch: Sketch, seed: u32) {
  set_time_limit(120s)
  check_run(sketch.station(hours), seed)
}

test "no rule is broken on a station of any shape" (seed: u32) {
  set_time_limit(120s)
  check_run(drawn(seed).station(hours), seed)
}

test "a drone with a tight timetable still gives up on its lost neighbor" {
  slow = DroneSketch { speed: 30, range: 3000, base: 1 }
  sketch = Sketch {
    lengths: [241, 479, 939, 899, 899, 984, 418, 951],
    chargers: [:along(4988), :along(5956), :along(0)],
    drones: [
      DroneSketch { ..slow, speed: 61, base: 0 },
      DroneSketch { ..slow, base: 2, lost_at: 0 },
      DroneSketch { ..slow, speed: 41 },
      slow,
    ],
    radio_range: 100,
    miss_limit: 3,
  }

  check_run(sketch.station(hours), 0)
}
