// These tests run the real main on a simulated machine.
import json
import server/scenarios { CommandResult, run_command, write_file }
import ./builders { flyer, grounded, sections_of, station_of }
import ./expected { check_report }
import ./sketch { drawn }
import ./station { Damage, Daylight, Grounding, Name, Outage, Station }
import ./watcher { watch }

const paddock = """
  \{
    "hours": 2,
    "sections": [\{"name": "Creek", "km": 10}, \{"name": "Ridge", "km": 5}],
    "chargers_km": [0],
    "damage": [
      \{"what": "Broken wire", "km": 12},
      \{"what": "Fallen tree", "km": 3, "hour": 0.1},
      \{"what": "Open gate", "km": 14, "hour": 1.9}
    ],
    "radio": \{"range_km": 1},
    "drones": [\{"name": "Kite", "speed_kmh": 60, "range_km": 30, "recharge_minutes": 15, "base_km": 0}]
  }
  """

fn with_tool(scene: fn()) { scenarios.run(main, autostart: false, scene) }

fn run_on(source: Str, options: Str = "") -> CommandResult {
  write_file("station.json", source)
  run_command("station.json {options}")
}

fn check_output(plan: Station, expected: Str) {
  with_tool(() => {
    expect run_on(json.encode(plan)) == CommandResult { stdout: expected }
  })
}

const three_sections = sections_of([10, 10, 10], ["Gate", "Creek", "Ridge"])

// --- The report ---

test "one drone on a short fence" with scenarios {
  with_tool(() => {
    // Kite flies a km a minute, so it's home after 30 minutes, and leaves again after 45.
    expected = """
      Territories
                   km 0                                          15
      day 1 00:00  AAAAAAAAAAAAAAAAAAAAAAAAAAAAAAAAAAAAAAAAAAAAAAAA  Kite has km 0-15

      A  Kite
      *  more than one drone
      .  a lost drone's, and not taken over

      Damage
      what         km  happened     found        by    homestead told
      Broken wire  12  day 1 00:00  day 1 00:12  Kite  day 1 00:29
      Fallen tree  3   day 1 00:06  day 1 00:27  Kite  day 1 00:30
      Open gate    14  day 1 01:54  not found

      Sections
      section  km     inspections  longest unchecked  homestead's latest
      Creek    0-10             6             0h 25m  day 1 02:00
      Ridge    10-15            6             0h 40m  day 1 01:50

      """
    expect run_on(paddock) == CommandResult { stdout: expected }
  })
}

test "a drone that's lost partway along a section hasn't inspected it" with scenarios {
  with_tool(() => {
    output = run_on(paddock.replace(`"base_km"`, `"lost_at_hour": 0.245, "base_km"`)).stdout
    expect output.contains("day 1 00:15  {".".repeat(48)}  Kite is lost at km 14.7\n")
    expect output.contains("Creek    0-10             1             1h 50m  not yet\n")
    expect output.contains("Ridge    10-15            0             2h 00m  not yet\n")
  })
}

test "missed meetings, a takeover and the overlap are charted" with scenarios {
  silent = `{"name": "Owl", "speed_kmh": 60, "range_km": 30, "recharge_minutes": 0, "base_km": 15,`
    + `"radio_outages": [{"from_hour": 0, "to_hour": 2}]}, {"name": "Kite"`
  with_tool(() => {
    output = run_on(paddock.replace("[0]", "[0, 15]").replace(`{"name": "Kite"`, silent)).stdout
    kites = "B".repeat(32)
    expect output.contains("day 1 00:00  {kites}{"A".repeat(16)}  Owl has km 10-15\n")
    expect output.contains("Kite doesn't hear Owl (missed meeting 1 of 2)\n")
    expect output.contains("{kites}{"*".repeat(16)}  Kite gives up on Owl\n")
    expect output.contains("Kite has km 0-15\n")
  })
}

test "damage that a lost drone found is listed, though the homestead was never told"
    with scenarios {
  kestrel = flyer("Kestrel", lost_at_hour: 1.45)
  var plan = station_of([kestrel], sections_of([10, 10]), chargers_km: [0], hours: 3)
  plan.damage = [
    Damage { what: "Wire down", km: 4, hour: 1 },
    Damage { what: "Dingo dig", km: 12, hour: 1 },
  ]
  expected = """
    Territories
                 km 0                                          20
    day 1 00:00  AAAAAAAAAAAAAAAAAAAAAAAAAAAAAAAAAAAAAAAAAAAAAAAA  Kestrel has km 0-20
    day 1 01:27  ................................................  Kestrel is lost at km 13

    A  Kestrel
    *  more than one drone
    .  a lost drone's, and not taken over

    Damage
    what       km  happened     found        by       homestead told
    Wire down  4   day 1 01:00  day 1 01:04  Kestrel  not yet
    Dingo dig  12  day 1 01:00  day 1 01:12  Kestrel  not yet

    Sections
    section  km     inspections  longest unchecked  homestead's latest
    Gate     0-10             3             1h 50m  day 1 00:40
    Bore     10-20            3             1h 40m  day 1 00:30

    """
  check_output(plan, expected)
}

test "the homestead isn't told of damage until the finder's outage is over" with scenarios {
  var plan = station_of([flyer("Kestrel")], sections_of([10, 10]), chargers_km: [0], hours: 4)
  plan.drones[0].radio_outages = [Outage { from_hour: 0.5, to_hour: 2 }]
  plan.damage = [Damage { what: "Wire down", km: 15 }]
  expected = """
    Territories
                 km 0                                          20
    day 1 00:00  AAAAAAAAAAAAAAAAAAAAAAAAAAAAAAAAAAAAAAAAAAAAAAAA  Kestrel has km 0-20

    A  Kestrel
    *  more than one drone
    .  a lost drone's, and not taken over

    Damage
    what       km  happened     found        by       homestead told
    Wire down  15  day 1 00:00  day 1 00:15  Kestrel  day 1 02:00

    Sections
    section  km     inspections  longest unchecked  homestead's latest
    Gate     0-10             8             0h 30m  day 1 03:40
    Bore     10-20            8             0h 50m  day 1 03:30

    """
  check_output(plan, expected)
}

test "a spare stands by, and then takes over from a lost drone" with scenarios {
  drones = [
    flyer("Kestrel", recharge_minutes: 0, lost_at_hour: 0),
    flyer("Spare", recharge_minutes: 0),
  ]
  var plan = station_of(drones, sections_of([10]), chargers_km: [0], hours: 2)
  plan.missed_meetings = 1
  expected = """
    Territories
                 km 0                                          10
    day 1 00:00  AAAAAAAAAAAAAAAAAAAAAAAAAAAAAAAAAAAAAAAAAAAAAAAA  Kestrel has km 0-10
                                                                   Spare stands by
    day 1 00:01  ................................................  Kestrel is lost at km 0
    day 1 00:55  BBBBBBBBBBBBBBBBBBBBBBBBBBBBBBBBBBBBBBBBBBBBBBBB  Spare gives up on Kestrel
                                                                   Spare has km 0-10

    A  Kestrel
    B  Spare
    *  more than one drone
    .  a lost drone's, and not taken over

    Damage
    none

    Sections
    section  km    inspections  longest unchecked  homestead's latest
    Gate     0-10            6             1h 05m  day 1 01:55

    """
  check_output(plan, expected)
}

test "a drone that's past its limit isn't flagged, and damage after the run is not found"
    with scenarios {
  kestrel = flyer("Kestrel", range_km: 100, limit_km: 10)
  var plan = station_of([kestrel], sections_of([6, 12, 12]), chargers_km: [0], hours: 3)
  plan.damage = [Damage { what: "Wire down", km: 20, hour: 100 }]
  expected = """
    Territories
                 km 0                                          30
    day 1 00:00  AAAAAAAAAAAAAAAAAAAAAAAAAAAAAAAAAAAAAAAAAAAAAAAA  Kestrel has km 0-30

    A  Kestrel (limit 10 km)
    *  more than one drone
    .  a lost drone's, and not taken over

    Damage
    what       km  happened     found      by  homestead told
    Wire down  20  day 5 04:00  not found

    Sections
    section  km     inspections  longest unchecked  homestead's latest
    Gate     0-6              5             0h 54m  day 1 02:18
    Bore     6-18             5             0h 42m  day 1 02:12
    Creek    18-30            4             1h 06m  day 1 02:00

    """
  check_output(plan, expected)
}

test "a generated station's file and seed give the report that the watcher expects" (seed: u32)
    with scenarios {
  plan = drawn(seed).station(6)
  watcher = watch(plan, seed)
  with_tool(() => {
    outcome = run_on(json.encode(plan), "--seed {seed}")
    expect outcome.exit_code == 0 and outcome.stderr == ""
    check_report(outcome.stdout, watcher)
  })
}

// --- Refusals ---

// Returns why the paddock is refused once a part of it is replaced.
fn refusal(part: Str, replacement: Str) -> Text {
  outcome = run_on(paddock.replace(part, replacement))
  expect outcome.exit_code == 1 and outcome.stdout == ""
  copy outcome.stderr.trim_prefix("fenceline: ").trim_end()
}

// Returns why the paddock is refused with one more field.
fn refusal_of(field: Str) -> Text { refusal(`"hours"`, "{field}, \"hours\"") }

fn check_refused(plan: Station, reason: Str) {
  expected = CommandResult { exit_code: 1, stderr: "fenceline: {reason}\n" }
  with_tool(() => { expect run_on(json.encode(plan)) == expected })
}

test "a station that makes no sense is refused, with the reason" with scenarios {
  with_tool(() => {
    expect refusal("30", "29.999") == "no drone can fly all of Ridge and get back to a charger"
    expect refusal("[0]", "[]") == "there has to be a charger"
    expect refusal("[0]", "[0, 15.5]") == "a charger at km 15.5 is past the fence's end at km 15"
    expect refusal("14", "16") == "damage at km 16 is past the fence's end at km 15"
    expect refusal("[0]", "[1]") == "Kite's base has to be at a charger"
    expect refusal("Ridge", "Creek") == "two sections are named Creek"
    expect refusal("10", "1000000") == "the fence is longer than 1,000,000 km"
    expect refusal("10", "0") == `"sections[0]": a section needs a length`
    expect refusal("60", "0") == `"drones[0].speed_kmh": must be 1 to 1000000`
    expect refusal("hours", "hour").contains("hour")
  })
}

test "a base away from every charger is refused" with scenarios {
  plan = station_of([flyer("Kestrel", base_km: 5)], sections_of([10]), chargers_km: [0], hours: 2)
  check_refused(plan, "Kestrel's base has to be at a charger")
}

test "damage past the fence's end is refused" with scenarios {
  var plan = station_of([flyer("Kestrel")], sections_of([10]), chargers_km: [0], hours: 2)
  plan.damage = [Damage { what: "Wire down", km: 10.5 }]
  check_refused(plan, "damage at km 10.5 is past the fence's end at km 10")
}

test "daylight that isn't part of a day is refused, and so is a backward grounding" with scenarios {
  with_tool(() => {
    for (from, to) in [("18", "6"), ("6", "6"), ("6", "24.001")] {
      expect refusal_of("\"daylight\": \{\"from_hour\": {from}, \"to_hour\": {to}}")
        == `"daylight": has to end after it starts, and by hour 24`
    }

    expect refusal_of(`"daylight": {"from_hour": -1, "to_hour": 6}`).contains("daylight")
    expect refusal_of(`"daylight": {"from_hour": 6}`).contains("daylight")
    expect refusal_of(`"groundings": [{"from_hour": 2, "to_hour": 1.999}]`)
      == `"groundings[0]": a grounding can't end before it starts`
  })
}

test "a section that no drone can fly in one day is refused" with scenarios {
  wren = flyer("Wren", speed_kmh: 20, range_km: 100)
  var plan = station_of([wren], three_sections, chargers_km: [0], hours: 48)
  plan.daylight = Daylight { from_hour: 9, to_hour: 11 }
  check_refused(plan, "no drone can fly all of Ridge and get back to a charger before dark")
}

test "a limit has to be a distance of more than zero" with scenarios {
  with_tool(() => {
    for limit in ["0", "-0.001", "0.0005", "1000000.001"] {
      expect refusal(`"base_km"`, "\"max_stretch_km\": {limit}, \"base_km\"")
        .starts_with(`"drones[0].max_stretch_km": `)
    }
  })
}

test "a missing file is reported" with scenarios {
  with_tool(() => {
    expect run_command("x")
      == CommandResult { exit_code: 2, stderr: "fenceline: \"x\": no such file or folder\n" }
  })
}

// --- Nights ---

test "a slow drone starts with only what it can fly in one day" with scenarios {
  wren = flyer("Wren", base_km: 0, speed_kmh: 10, range_km: 100)
  wedgie = flyer("Wedgie", base_km: 60, speed_kmh: 90, range_km: 120)
  names: List<Name> = ["Gate", "Creek", "Ridge", "Bore", "Claypan", "Corner"]
  sections = sections_of([10, 10, 10, 10, 10, 10], names)
  var plan = station_of([wren, wedgie], sections, chargers_km: [0, 60], hours: 5)
  plan.daylight = Daylight { from_hour: 9, to_hour: 11 }
  expected = """
    Territories
                 km 0                                          60
    day 1 00:00  AAAAAAAABBBBBBBBBBBBBBBBBBBBBBBBBBBBBBBBBBBBBBBB  Wren has km 0-10
                                                                   Wedgie has km 10-60

    A  Wren
    B  Wedgie
    *  more than one drone
    .  a lost drone's, and not taken over

    Damage
    none

    Sections
    section  km     inspections  longest unchecked  in flying time  homestead's latest
    Gate     0-10             0             5h 00m          0h 00m  not yet
    Creek    10-20            0             5h 00m          0h 00m  not yet
    Ridge    20-30            0             5h 00m          0h 00m  not yet
    Bore     30-40            0             5h 00m          0h 00m  not yet
    Claypan  40-50            0             5h 00m          0h 00m  not yet
    Corner   50-60            0             5h 00m          0h 00m  not yet

    """
  check_output(plan, expected)
}

test "damage that happens in the dark is found in the morning" with scenarios {
  var plan = station_of([flyer("Kestrel")], three_sections, chargers_km: [0], hours: 48)
  plan.daylight = Daylight { from_hour: 6, to_hour: 18 }
  plan.damage = [Damage { what: "Top wire down", km: 25, hour: 20 }]
  expected = """
    Territories
                 km 0                                          30
    day 1 00:00  AAAAAAAAAAAAAAAAAAAAAAAAAAAAAAAAAAAAAAAAAAAAAAAA  Kestrel has km 0-30

    A  Kestrel
    *  more than one drone
    .  a lost drone's, and not taken over

    Damage
    what           km  happened     found        by       homestead told
    Top wire down  25  day 1 20:00  day 2 06:25  Kestrel  day 2 06:59

    Sections
    section  km     inspections  longest unchecked  in flying time  homestead's latest
    Gate     0-10            32            12h 40m          0h 50m  day 2 17:30
    Creek    10-20           32            13h 00m          1h 00m  day 2 17:20
    Ridge    20-30           32            13h 20m          1h 20m  day 2 17:10

    """
  check_output(plan, expected)
}

test "a drone spends the night partway along a section, and then carries on" with scenarios {
  kestrel = flyer("Kestrel", recharge_minutes: 60)
  sections = sections_of([10, 40, 10], ["Gate", "Creek", "Ridge"])
  var plan = station_of([kestrel], sections, chargers_km: [0, 30, 60], hours: 36)
  plan.homestead_km = 30
  plan.daylight = Daylight { from_hour: 8, to_hour: 10.5 }
  expected = """
    Territories
                 km 0                                          60
    day 1 00:00  AAAAAAAAAAAAAAAAAAAAAAAAAAAAAAAAAAAAAAAAAAAAAAAA  Kestrel has km 0-60

    A  Kestrel
    *  more than one drone
    .  a lost drone's, and not taken over

    Damage
    none

    Sections
    section  km     inspections  longest unchecked  in flying time  homestead's latest
    Gate     0-10             3            24h 20m          2h 50m  day 2 09:10
    Creek    10-50            3            23h 00m          2h 00m  day 2 08:20
    Ridge    50-60            3            24h 20m          2h 50m  day 1 10:10

    """
  check_output(plan, expected)
}

test "with daylight from 0 to 24, a drone flies through midnight" with scenarios {
  slow = flyer("Kestrel", speed_kmh: 20, range_km: 100, recharge_minutes: 120)
  sections = sections_of([25, 25], ["Gate", "Creek"])
  var plan = station_of([slow], sections, chargers_km: [0], hours: 26)
  plan.daylight = Daylight { from_hour: 0, to_hour: 24 }
  plan.damage = [Damage { what: "Dingo dig", km: 30, hour: 23 }]
  expected = """
    Territories
                 km 0                                          50
    day 1 00:00  AAAAAAAAAAAAAAAAAAAAAAAAAAAAAAAAAAAAAAAAAAAAAAAA  Kestrel has km 0-50

    A  Kestrel
    *  more than one drone
    .  a lost drone's, and not taken over

    Damage
    what       km  happened     found        by       homestead told
    Dingo dig  30  day 1 23:00  day 2 00:30  Kestrel  day 2 01:57

    Sections
    section  km     inspections  longest unchecked  in flying time  homestead's latest
    Gate     0-25             8             3h 45m          3h 45m  day 2 02:00
    Creek    25-50            8             5h 45m          5h 45m  day 2 00:45

    """
  check_output(plan, expected)
}

// --- Groundings ---

test "groundings may overlap, and a gap that's too short for a trip isn't flown" with scenarios {
  var plan = station_of([flyer("Kestrel")], three_sections, chargers_km: [0], hours: 12)
  plan.damage = [Damage { what: "Dingo dig", km: 15, hour: 1 }]
  plan.groundings = [
    Grounding { from_hour: 5.75, to_hour: 8 },
    Grounding { from_hour: 2, to_hour: 4 },
    Grounding { from_hour: 3, to_hour: 5 },
    Grounding { from_hour: 0.5, to_hour: 0.5 },
  ]
  expected = """
    Territories
                 km 0                                          30
    day 1 00:00  AAAAAAAAAAAAAAAAAAAAAAAAAAAAAAAAAAAAAAAAAAAAAAAA  Kestrel has km 0-30

    A  Kestrel
    *  more than one drone
    .  a lost drone's, and not taken over

    Damage
    what       km  happened     found        by       homestead told
    Dingo dig  15  day 1 01:00  day 1 08:15  Kestrel  day 1 08:59

    Sections
    section  km     inspections  longest unchecked  in flying time  homestead's latest
    Gate     0-10             8             7h 10m          1h 55m  day 1 12:00
    Creek    10-20            8             7h 30m          2h 15m  day 1 11:50
    Ridge    20-30            8             7h 50m          2h 35m  day 1 11:40

    """
  check_output(plan, expected)
}

test "a drone that's lost during a stop isn't missed while the stop lasts" with scenarios {
  galah = flyer("Galah", base_km: 20, lost_at_hour: 10)
  sections = sections_of([10, 10], ["Gate", "Creek"])
  var plan = station_of([flyer("Kestrel"), galah], sections, chargers_km: [0, 20], hours: 54)
  plan.missed_meetings = 1
  plan.daylight = Daylight { from_hour: 6, to_hour: 18 }
  plan.groundings = [Grounding { from_hour: 0, to_hour: 50 }]
  expected = """
    Territories
                 km 0                                          20
    day 1 00:00  AAAAAAAAAAAAAAAAAAAAAAAABBBBBBBBBBBBBBBBBBBBBBBB  Kestrel has km 0-10
                                                                   Galah has km 10-20
    day 1 10:00  AAAAAAAAAAAAAAAAAAAAAAAA........................  Galah is lost at km 20

    A  Kestrel
    B  Galah
    *  more than one drone
    .  a lost drone's, and not taken over

    Damage
    none

    Sections
    section  km     inspections  longest unchecked  in flying time  homestead's latest
    Gate     0-10             0            54h 00m          0h 00m  not yet
    Creek    10-20            0            54h 00m          0h 00m  not yet

    """
  check_output(plan, expected)
}

test "a wait for a lost neighbor carries on after a grounding" with scenarios {
  drones = [
    flyer("Kestrel", base_km: 0, recharge_minutes: 0),
    flyer("Galah", base_km: 20, recharge_minutes: 0, lost_at_hour: 0),
  ]
  var plan = station_of(drones, sections_of([10, 10]), chargers_km: [0, 10, 20], hours: 2.5)
  plan.missed_meetings = 1
  plan.groundings = [Grounding { from_hour: 0.525, to_hour: 1.525 }]
  plan.damage = [Damage { what: "Wire down", km: 15 }]
  expected = """
    Territories
                 km 0                                          20
    day 1 00:00  AAAAAAAAAAAAAAAAAAAAAAAABBBBBBBBBBBBBBBBBBBBBBBB  Kestrel has km 0-10
                                                                   Galah has km 10-20
    day 1 00:01  AAAAAAAAAAAAAAAAAAAAAAAA........................  Galah is lost at km 20
    day 1 01:33  AAAAAAAAAAAAAAAAAAAAAAAAAAAAAAAAAAAAAAAAAAAAAAAA  Kestrel gives up on Galah
                                                                   Kestrel has km 0-20

    A  Kestrel
    B  Galah
    *  more than one drone
    .  a lost drone's, and not taken over

    Damage
    what       km  happened     found        by       homestead told
    Wire down  15  day 1 00:00  day 1 01:38  Kestrel  day 1 02:02

    Sections
    section  km     inspections  longest unchecked  in flying time  homestead's latest
    Gate     0-10             3             1h 53m          0h 53m  day 1 02:03
    Bore     10-20            3             1h 43m          0h 43m  day 1 01:53

    """
  check_output(plan, expected)
}

test "a lone drone keeps flying between groundings, though it's slow to charge" with scenarios {
  slow = flyer("Kestrel", recharge_minutes: 480)
  var plan = station_of([slow], sections_of([15, 15]), chargers_km: [0], hours: 72)
  plan = grounded(plan, every_hours: 8, for_hours: 0.5)
  plan.damage = [Damage { what: "Wire down", km: 20, hour: 30 }]
  expected = """
    Territories
                 km 0                                          30
    day 1 00:00  AAAAAAAAAAAAAAAAAAAAAAAAAAAAAAAAAAAAAAAAAAAAAAAA  Kestrel has km 0-30

    A  Kestrel
    *  more than one drone
    .  a lost drone's, and not taken over

    Damage
    what       km  happened     found        by       homestead told
    Wire down  20  day 2 06:00  day 2 12:20  Kestrel  day 2 12:59

    Sections
    section  km     inspections  longest unchecked  in flying time  homestead's latest
    Gate     0-15            16             8h 15m          7h 45m  day 3 16:00
    Bore     15-30           16             8h 45m          8h 15m  day 3 15:45

    """
  check_output(plan, expected)
}

test "groundings don't change a drone's reach, even if its trip fits no gap" with scenarios {
  slow = flyer("Kestrel", speed_kmh: 30, range_km: 150)
  var plan = station_of([slow], sections_of([5, 60]), chargers_km: [0], hours: 48)
  plan.daylight = Daylight { from_hour: 6, to_hour: 18 }
  plan.groundings = [
    Grounding { from_hour: 10, to_hour: 14 },
    Grounding { from_hour: 34, to_hour: 38 },
  ]
  expected = """
    Territories
                 km 0                                          65
    day 1 00:00  AAAAAAAAAAAAAAAAAAAAAAAAAAAAAAAAAAAAAAAAAAAAAAAA  Kestrel has km 0-65

    A  Kestrel
    *  more than one drone
    .  a lost drone's, and not taken over

    Damage
    none

    Sections
    section  km    inspections  longest unchecked  in flying time  homestead's latest
    Gate     0-5             0            48h 00m         16h 00m  not yet
    Bore     5-65            0            48h 00m         16h 00m  not yet

    """
  check_output(plan, expected)
}

// --- Limits at the opening ---

// Ends the run before dawn, so that only the opening and the bargains at the bases show.
fn before_dawn(plan: Station) -> Station {
  Station { ..plan, hours: 1, daylight: Daylight { from_hour: 6, to_hour: 18 } }
}

const six_sections = sections_of([10, 10, 10, 10, 10, 10])

// The rest of such a run's report on those sections, after the drones in the key.
const nothing_flown = """
  *  more than one drone
  .  a lost drone's, and not taken over

  Damage
  none

  Sections
  section  km     inspections  longest unchecked  in flying time  homestead's latest
  Gate     0-10             0             1h 00m          0h 00m  not yet
  Bore     10-20            0             1h 00m          0h 00m  not yet
  Creek    20-30            0             1h 00m          0h 00m  not yet
  Ridge    30-40            0             1h 00m          0h 00m  not yet
  Claypan  40-50            0             1h 00m          0h 00m  not yet
  Corner   50-60            0             1h 00m          0h 00m  not yet

  """

fn check_chart(plan: Station, chart: Str) {
  check_output(before_dawn(plan), "{chart}\n{nothing_flown}")
}

test "a drone flies a stretch of exactly its limit, which the key gives" with scenarios {
  kestrel = flyer("Kestrel", base_km: 0, range_km: 150, recharge_minutes: 0, limit_km: 10.5)
  var plan = station_of([kestrel], sections_of([6, 4.5]), chargers_km: [0], hours: 2)
  plan.damage = [Damage { what: "Top wire down", km: 8, hour: 0.5 }]
  expected = """
    Territories
                 km 0                                        10.5
    day 1 00:00  AAAAAAAAAAAAAAAAAAAAAAAAAAAAAAAAAAAAAAAAAAAAAAAA  Kestrel has km 0-10.5

    A  Kestrel (limit 10.5 km)
    *  more than one drone
    .  a lost drone's, and not taken over

    Damage
    what           km  happened     found        by       homestead told
    Top wire down  8   day 1 00:30  day 1 00:34  Kestrel  day 1 00:41

    Sections
    section  km      inspections  longest unchecked  homestead's latest
    Gate     0-6              11             0h 15m  day 1 01:45
    Bore     6-10.5           12             0h 17m  day 1 01:39

    """
  check_output(plan, expected)
}

test "a drone starts with no more than its limit, and the next nearest has the rest"
    with scenarios {
  drones = [
    flyer("Kestrel", base_km: 0, range_km: 150, recharge_minutes: 0, limit_km: 20),
    flyer("Galah", base_km: 60, range_km: 150, recharge_minutes: 0),
  ]
  plan = station_of(drones, six_sections, chargers_km: [0, 60])
  chart = """
    Territories
                 km 0                                          60
    day 1 00:00  AAAAAAAAAAAAAAAABBBBBBBBBBBBBBBBBBBBBBBBBBBBBBBB  Kestrel has km 0-20
                                                                   Galah has km 20-60

    A  Kestrel (limit 20 km)
    B  Galah
    """
  check_chart(plan, chart)
}

test "a drone may start on both sides of one that's at its limit" with scenarios {
  drones = [
    flyer("Kestrel", base_km: 0, range_km: 150, recharge_minutes: 0),
    flyer("Galah", base_km: 35, range_km: 150, recharge_minutes: 0, limit_km: 29.999),
  ]
  plan = station_of(drones, six_sections, chargers_km: [0, 35])
  chart = """
    Territories
                 km 0                                          60
    day 1 00:00  AAAAAAAAAAAAAAAABBBBBBBBBBBBBBBBAAAAAAAAAAAAAAAA  Kestrel has km 0-20, 40-60
                                                                   Galah has km 20-40

    A  Kestrel
    B  Galah (limit 29.999 km)
    """
  check_chart(plan, chart)
}

test "a drone whose limit is shorter than every section stands by" with scenarios {
  drones = [
    flyer("Kestrel", base_km: 0, range_km: 150, recharge_minutes: 0, limit_km: 9.5),
    flyer("Galah", base_km: 0, range_km: 150, recharge_minutes: 0),
  ]
  plan = station_of(drones, six_sections, chargers_km: [0])
  chart = """
    Territories
                 km 0                                          60
    day 1 00:00  BBBBBBBBBBBBBBBBBBBBBBBBBBBBBBBBBBBBBBBBBBBBBBBB  Kestrel stands by
                                                                   Galah has km 0-60

    A  Kestrel (limit 9.5 km)
    B  Galah
    """
  check_chart(plan, chart)
}

test "another drone's sections in between count toward a limit" with scenarios {
  drones = [
    flyer("Kestrel", base_km: 20, range_km: 150, recharge_minutes: 0, limit_km: 20),
    flyer("Galah", base_km: 21, range_km: 150, recharge_minutes: 0, limit_km: 2),
    flyer("Wedgie", base_km: 42, range_km: 150, recharge_minutes: 0),
  ]
  var plan = station_of(drones, sections_of([10, 10, 2, 10, 10]), chargers_km: [20, 21, 42])
  plan.radio.range_km = 0.5
  expected = """
    Territories
                 km 0                                          42
    day 1 00:00  AAAAAAAAAAAAAAAAAAAAAAABBCCCCCCCCCCCCCCCCCCCCCCC  Kestrel has km 0-20
                                                                   Galah has km 20-22
                                                                   Wedgie has km 22-42

    A  Kestrel (limit 20 km)
    B  Galah (limit 2 km)
    C  Wedgie
    *  more than one drone
    .  a lost drone's, and not taken over

    Damage
    none

    Sections
    section  km     inspections  longest unchecked  in flying time  homestead's latest
    Gate     0-10             0             1h 00m          0h 00m  not yet
    Bore     10-20            0             1h 00m          0h 00m  not yet
    Creek    20-22            0             1h 00m          0h 00m  not yet
    Ridge    22-32            0             1h 00m          0h 00m  not yet
    Claypan  32-42            0             1h 00m          0h 00m  not yet

    """
  check_output(before_dawn(plan), expected)
}

// --- Limits in a bargain ---

test "a quick drone bargains for no more than its limit" with scenarios {
  drones = [
    flyer("Kestrel", base_km: 0, speed_kmh: 150, range_km: 150, recharge_minutes: 0, limit_km: 45),
    flyer("Galah", base_km: 60, speed_kmh: 30, range_km: 150, recharge_minutes: 0),
  ]
  var plan = station_of(drones, six_sections, chargers_km: [0, 60])
  plan.radio.range_km = 60
  chart = """
    Territories
                 km 0                                          60
    day 1 00:00  AAAAAAAAAAAAAAAAAAAAAAAABBBBBBBBBBBBBBBBBBBBBBBB  Kestrel has km 0-30
                                                                   Galah has km 30-60
    day 1 00:01  AAAAAAAAAAAAAAAAAAAAAAAAAAAAAAAABBBBBBBBBBBBBBBB  Kestrel has km 0-40
                                                                   Galah has km 40-60

    A  Kestrel (limit 45 km)
    B  Galah
    """
  check_chart(plan, chart)
}

test "a bargain keeps both drones within their limits" with scenarios {
  drones = [
    flyer("Kestrel", base_km: 0, speed_kmh: 30, range_km: 150, recharge_minutes: 0, limit_km: 30),
    flyer("Galah", base_km: 60, speed_kmh: 150, range_km: 150, recharge_minutes: 0, limit_km: 40),
  ]
  var plan = station_of(drones, six_sections, chargers_km: [0, 60])
  plan.radio.range_km = 60
  chart = """
    Territories
                 km 0                                          60
    day 1 00:00  AAAAAAAAAAAAAAAAAAAAAAAABBBBBBBBBBBBBBBBBBBBBBBB  Kestrel has km 0-30
                                                                   Galah has km 30-60
    day 1 00:01  AAAAAAAAAAAAAAAABBBBBBBBBBBBBBBBBBBBBBBBBBBBBBBB  Kestrel has km 0-20
                                                                   Galah has km 20-60

    A  Kestrel (limit 30 km)
    B  Galah (limit 40 km)
    """
  check_chart(plan, chart)
}

test "a drone with room takes what it can from one that's past its limit" with scenarios {
  drones = [
    flyer("Kestrel", base_km: 20, range_km: 150, recharge_minutes: 0, limit_km: 10),
    flyer("Galah", base_km: 0, range_km: 150, recharge_minutes: 0, limit_km: 20),
  ]
  var plan = station_of(drones, sections_of([10, 10, 10, 10, 10]), chargers_km: [20, 0])
  plan.radio.range_km = 60
  expected = """
    Territories
                 km 0                                          50
    day 1 00:00  BBBBBBBBBBAAAAAAAAAAAAAAAAAAAAAAAAAAAAAAAAAAAAAA  Kestrel has km 10-50
                                                                   Galah has km 0-10
    day 1 00:01  BBBBBBBBBBBBBBBBBBBAAAAAAAAAAAAAAAAAAAAAAAAAAAAA  Kestrel has km 20-50
                                                                   Galah has km 0-20

    A  Kestrel (limit 10 km)
    B  Galah (limit 20 km)
    *  more than one drone
    .  a lost drone's, and not taken over

    Damage
    none

    Sections
    section  km     inspections  longest unchecked  in flying time  homestead's latest
    Gate     0-10             0             1h 00m          0h 00m  not yet
    Bore     10-20            0             1h 00m          0h 00m  not yet
    Creek    20-30            0             1h 00m          0h 00m  not yet
    Ridge    30-40            0             1h 00m          0h 00m  not yet
    Claypan  40-50            0             1h 00m          0h 00m  not yet

    """
  check_output(before_dawn(plan), expected)
}

test "a drone that's past its limit on both sides of another may take either side" with scenarios {
  drones = [
    flyer("Kestrel", base_km: 40, range_km: 150, recharge_minutes: 0, limit_km: 20),
    flyer("Galah", base_km: 20, range_km: 30, recharge_minutes: 0, limit_km: 30),
  ]
  var plan = station_of(drones, sections_of([10, 10, 10, 10, 10]), chargers_km: [40, 20])
  plan.radio.range_km = 60
  expected = """
    Territories
                 km 0                                          50
    day 1 00:00  AAAAAAAAAABBBBBBBBBBBBBBBBBBBAAAAAAAAAAAAAAAAAAA  Kestrel has km 0-10, 30-50
                                                                   Galah has km 10-30
    day 1 00:01  AAAAAAAAAAAAAAAAAAABBBBBBBBBBBBBBBBBBBBBBBBBBBBB  Kestrel has km 0-20
                                                                   Galah has km 20-50

    A  Kestrel (limit 20 km)
    B  Galah (limit 30 km)
    *  more than one drone
    .  a lost drone's, and not taken over

    Damage
    none

    Sections
    section  km     inspections  longest unchecked  in flying time  homestead's latest
    Gate     0-10             0             1h 00m          0h 00m  not yet
    Bore     10-20            0             1h 00m          0h 00m  not yet
    Creek    20-30            0             1h 00m          0h 00m  not yet
    Ridge    30-40            0             1h 00m          0h 00m  not yet
    Claypan  40-50            0             1h 00m          0h 00m  not yet

    """
  check_output(before_dawn(plan), expected)
}

test "nothing moves unless it lowers the km past two drones' limits" with scenarios {
  drones = [
    flyer("Kestrel", base_km: 0, speed_kmh: 150, range_km: 150, recharge_minutes: 0, limit_km: 10),
    flyer("Galah", base_km: 60, speed_kmh: 30, range_km: 150, recharge_minutes: 0, limit_km: 30),
  ]
  var plan = station_of(drones, six_sections, chargers_km: [0, 60])
  plan.radio.range_km = 60
  chart = """
    Territories
                 km 0                                          60
    day 1 00:00  AAAAAAAAAAAAAAAABBBBBBBBBBBBBBBBBBBBBBBBBBBBBBBB  Kestrel has km 0-20
                                                                   Galah has km 20-60

    A  Kestrel (limit 10 km)
    B  Galah (limit 30 km)
    """
  check_chart(plan, chart)
}

test "neighbors keep their order, even if that leaves one past its limit" with scenarios {
  drones = [
    flyer("Kestrel", base_km: 30, range_km: 100, limit_km: 10),
    flyer("Galah", base_km: 0, range_km: 100, limit_km: 25),
  ]
  var plan = station_of(drones, sections_of([6, 12, 12]), chargers_km: [30, 0])
  plan.radio.range_km = 60
  expected = """
    Territories
                 km 0                                          30
    day 1 00:00  BBBBBBBBBBBBBBBBBBBBBBBBBBBBBAAAAAAAAAAAAAAAAAAA  Kestrel has km 18-30
                                                                   Galah has km 0-18

    A  Kestrel (limit 10 km)
    B  Galah (limit 25 km)
    *  more than one drone
    .  a lost drone's, and not taken over

    Damage
    none

    Sections
    section  km     inspections  longest unchecked  in flying time  homestead's latest
    Gate     0-6              0             1h 00m          0h 00m  not yet
    Bore     6-18             0             1h 00m          0h 00m  not yet
    Creek    18-30            0             1h 00m          0h 00m  not yet

    """
  check_output(before_dawn(plan), expected)
}
