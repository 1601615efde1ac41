// These tests run the real main on a simulated machine.
import json
import server/scenarios { CommandResult, run_command, write_file }
import ./expected { check_report }
import ./sketch { drawn }
import ./station { Daylight, DroneEntry, Hours, Km, RadioEntry, Section, Station }
import ./watcher { watch }

const paddock = """
  \{
    "hours": 2,
    "sections": [\{"name": "Creek", "km": 10}, \{"name": "Ridge", "km": 5}],
    "chargers_km": [0],
    "damage": [
      \{"what": "Broken wire", "km": 12},
      \{"what": "Fallen tree", "km": 3, "hour": 0.1},
      \{"what": "Open gate", "km": 14, "hour": 1.9}
    ],
    "radio": \{"range_km": 1},
    "drones": [\{"name": "Kite", "speed_kmh": 60, "range_km": 30, "recharge_minutes": 15, "base_km": 0}]
  }
  """

fn with_tool(scene: fn()) { scenarios.run(main, autostart: false, scene) }

fn run_on(source: Str, options: Str = "") -> CommandResult {
  write_file("station.json", source)
  run_command("station.json {options}")
}

// Returns why the paddock is refused once a part of it is replaced.
fn refusal(part: Str, replacement: Str) -> Text {
  outcome = run_on(paddock.replace(part, replacement))
  expect outcome.exit_code == 1 and outcome.stdout == ""
  copy outcome.stderr.trim_prefix("fenceline: ").trim_end()
}

test "one drone on a short fence" with scenarios {
  with_tool(() => {
    // Kite flies a km a minute, so it's home after 30 minutes, and leaves again after 45.
    expected = """
      Territories
                   km 0                                          15
      day 1 00:00  AAAAAAAAAAAAAAAAAAAAAAAAAAAAAAAAAAAAAAAAAAAAAAAA  Kite has km 0-15

      A  Kite
      *  more than one drone
      .  a lost drone's, and not taken over

      Damage
      what         km  happened     found        by    homestead told
      Broken wire  12  day 1 00:00  day 1 00:12  Kite  day 1 00:29
      Fallen tree  3   day 1 00:06  day 1 00:27  Kite  day 1 00:30
      Open gate    14  day 1 01:54  not found

      Sections
      section  km     inspections  longest unchecked  homestead's latest
      Creek    0-10             6             0h 25m  day 1 02:00
      Ridge    10-15            6             0h 40m  day 1 01:50

      """
    expect run_on(paddock) == CommandResult { stdout: expected }
  })
}

test "a drone that's lost partway along a section hasn't inspected it" with scenarios {
  with_tool(() => {
    output = run_on(paddock.replace(`"base_km"`, `"lost_at_hour": 0.245, "base_km"`)).stdout
    expect output.contains("day 1 00:15  {".".repeat(48)}  Kite is lost at km 14.7\n")
    expect output.contains("Creek    0-10             1             1h 50m  not yet\n")
    expect output.contains("Ridge    10-15            0             2h 00m  not yet\n")
  })
}

test "missed meetings, a takeover and the overlap are charted" with scenarios {
  silent = `{"name": "Owl", "speed_kmh": 60, "range_km": 30, "recharge_minutes": 0, "base_km": 15,`
    + `"radio_outages": [{"from_hour": 0, "to_hour": 2}]}, {"name": "Kite"`
  with_tool(() => {
    output = run_on(paddock.replace("[0]", "[0, 15]").replace(`{"name": "Kite"`, silent)).stdout
    kites = "B".repeat(32)
    expect output.contains("day 1 00:00  {kites}{"A".repeat(16)}  Owl has km 10-15\n")
    expect output.contains("Kite doesn't hear Owl (missed meeting 1 of 2)\n")
    expect output.contains("{kites}{"*".repeat(16)}  Kite gives up on Owl\n")
    expect output.contains("Kite has km 0-15\n")
  })
}

test "a generated station's file and seed give the report that the watcher expects" (seed: u32)
    with scenarios {
  plan = drawn(seed).station(6)
  watcher = watch(plan, seed)
  with_tool(() => {
    outcome = run_on(json.encode(plan), "--seed {seed}")
    expect outcome.exit_code == 0 and outcome.stderr == ""
    check_report(outcome.stdout, watcher)
  })
}

test "a station that makes no sense is refused, with the reason" with scenarios {
  with_tool(() => {
    expect refusal("30", "29.999") == "no drone can fly all of Ridge and get back to a charger"
    expect refusal("[0]", "[]") == "there has to be a charger"
    expect refusal("[0]", "[0, 15.5]") == "a charger at km 15.5 is past the fence's end at km 15"
    expect refusal("14", "16") == "damage at km 16 is past the fence's end at km 15"
    expect refusal("[0]", "[1]") == "Kite's base has to be at a charger"
    expect refusal("Ridge", "Creek") == "two sections are named Creek"
    expect refusal("10", "1000000") == "the fence is longer than 1,000,000 km"
    expect refusal("10", "0") == `"sections[0]": a section needs a length`
    expect refusal("60", "0") == `"drones[0].speed_kmh": must be 1 to 1000000`
    expect refusal("hours", "hour").contains("hour")
  })
}

// Returns why the paddock is refused with one more field.
fn refusal_of(field: Str) -> Text { refusal(`"hours"`, "{field}, \"hours\"") }

test "daylight that isn't part of a day is refused, and so is a backward grounding" with scenarios {
  with_tool(() => {
    for (from, to) in [("18", "6"), ("6", "6"), ("6", "24.001")] {
      expect refusal_of("\"daylight\": \{\"from_hour\": {from}, \"to_hour\": {to}}")
        == `"daylight": has to end after it starts, and by hour 24`
    }

    expect refusal_of(`"daylight": {"from_hour": -1, "to_hour": 6}`).contains("daylight")
    expect refusal_of(`"daylight": {"from_hour": 6}`).contains("daylight")
    expect refusal_of(`"groundings": [{"from_hour": 2, "to_hour": 1.999}]`)
      == `"groundings[0]": a grounding can't end before it starts`
  })
}

test "a missing file is reported" with scenarios {
  with_tool(() => {
    expect run_command("x")
      == CommandResult { exit_code: 2, stderr: "fenceline: \"x\": no such file or folder\n" }
  })
}

const kestrel = DroneEntry {
  name: "Kestrel",
  speed_kmh: 60,
  range_km: 60,
  recharge_minutes: 30,
  base_km: 0,
}

const wren = DroneEntry { ..kestrel, name: "Wren", speed_kmh: 20, range_km: 100 }

fn station_of(lengths: [Km], drones: [DroneEntry], hours: Hours) -> Station {
  names = ["Gate", "Creek", "Ridge", "Bore", "Claypan", "Corner"]
  Station {
    hours,
    sections: List.filled_by(lengths.size, n => Section { name: names[n], km: lengths[n] }),
    chargers_km: [0],
    drones: copy drones,
    radio: RadioEntry { range_km: 1 },
  }
}

fn check_output(plan: Station, expected: Str) {
  with_tool(() => {
    expect run_on(json.encode(plan)) == CommandResult { stdout: expected }
  })
}

test "a section that no drone can fly in one day is refused" with scenarios {
  var plan = station_of([10, 10, 10], [wren], 48)
  plan.daylight = Daylight { from_hour: 9, to_hour: 11 }
  with_tool(() => {
    expect run_on(json.encode(plan)) == CommandResult {
      exit_code: 1,
      stderr: "fenceline: no drone can fly all of Ridge and get back to a charger before dark\n",
    }
  })
}
