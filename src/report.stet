// What the manager reads at the end of a run.
import unicode
import ./fence { Span }
import ./simulation { World }
import ./station { DroneEntry, Station, km_text, metres, seconds }
import ./timeline { Entry, Event, Territory }

const map_width = 48

pub fn text(station: Station, world: World) -> Text {
  [territories(station, world), damage(station, world), sections(station, world)].join("\n")
}

fn territories(station: Station, world: World) -> Text {
  length = world.briefing.fence.length()
  scale = "km 0" + "{km_text(length)}".pad_start(map_width - 4)
  var rows: List<List<Text>> = [["", scale]]
  entries = world.timeline.entries
  for index, entry in entries {
    notes = entry.events.map(event => event_text(station, event))
      + changes(station, entries.get(index - 1), entry)
    for line, note in notes {
      rows.push(
        if line == 0 { [time_text(entry.time), map(length, entry), note] } else { ["", "", note] }
      )
    }
  }

  var key = List<List<Text>>()
  for id, drone in station.drones { key.push(["{letter(id)}", name_and_limit(drone)]) }
  key.push(["*", "more than one drone"])
  key.push([".", "a lost drone's, and not taken over"])
  "Territories\n" + unicode.format_table(rows, []) + "\n" + unicode.format_table(key, [])
}

fn name_and_limit(drone: DroneEntry) -> Text {
  limit = drone.max_stretch_km else return drone.name
  "{drone.name} (limit {km_text(metres(limit))} km)"
}

// Letters repeat in a fleet of more than 26.
fn letter(id: Int) -> Char { Char(u8(Int('A') + id % 26)) }

// Draws the fence, with a character for the middle of each equal part.
fn map(length: Int, entry: Entry) -> Text {
  var cells = ""
  for column in 0..map_width {
    position = length * (2 * column + 1) / (2 * map_width)
    var cell: Char = '.'
    for id, territory in entry.territories {
      if not territory.is_lost and territory.spans.any(span => span.from <= position < span.to) {
        cell = if cell == '.' { letter(id) } else { '*' }
      }
    }

    cells.push_char(cell)
  }

  cells
}

fn changes(station: Station, before: read Entry?, after: Entry) -> List<Text> {
  var notes = List<Text>()
  for id, territory in after.territories {
    if before is some(entry) and entry.territories[id].spans == territory.spans { continue }
    notes.push("{station.drones[id].name} {territory_text(territory)}")
  }

  notes
}

fn territory_text(territory: Territory) -> Text {
  if territory.spans.is_empty() { return "stands by" }
  "has km " + territory.spans.map(span => span_text(span)).join(", ")
}

fn event_text(station: Station, event: Event) -> Text {
  name = station.drones[event.drone].name
  match event.happening {
    :lost(position) => "{name} is lost at km {km_text(position)}"
    :noticed(miss) => {
      peer = station.drones[miss.peer].name
      if miss.gave_up {
        "{name} gives up on {peer}"
      } else {
        "{name} doesn't hear {peer} (missed meeting {miss.count} of {station.missed_meetings})"
      }
    }
  }
}

fn damage(station: Station, world: World) -> Text {
  if station.damage.is_empty() { return "Damage\nnone\n" }
  var rows: List<List<Text>> = [["what", "km", "happened", "found", "by", "homestead told"]]
  for index, item in station.damage {
    var row: List<Text> = [item.what, km_text(metres(item.km)), time_text(seconds(item.hour))]
    if world.sightings.findings.get(index) is some(finding) {
      told = optional_time_text(world.reported_at.get(index))
      row.extend([time_text(finding.time), station.drones[finding.drone].name, told])
    } else {
      row.push("not found")
    }

    rows.push(row)
  }

  "Damage\n" + unicode.format_table(rows, [])
}

fn sections(station: Station, world: World) -> Text {
  shows_flying_time = station.daylight is not none or not station.groundings.is_empty()
  var headings: List<Text> = ["section", "km", "inspections", "longest unchecked"]
  if shows_flying_time { headings.push("in flying time") }
  var rows: List<List<Text>> = [headings + ["homestead's latest"]]
  for section, coverage in world.coverage {
    var row: List<Text> = [
      station.sections[section].name,
      span_text(world.briefing.fence.section(section)),
      "{coverage.inspections}",
      duration_text(world.longest_unchecked(section)),
    ]
    if shows_flying_time {
      row.push(duration_text(world.longest_in_flying_time(section)))
    }

    row.push(optional_time_text(world.homestead.last_inspected[section]))
    rows.push(row)
  }

  "Sections\n" + unicode.format_table(rows, [
    :left,
    :left,
    :right,
    :right,
    if shows_flying_time { :right } else { :left },
  ])
}

fn span_text(span: Span) -> Text { "{km_text(span.from)}-{km_text(span.to)}" }

fn time_text(time: Int) -> Text {
  minutes = time / 60
  "day {minutes / 1440 + 1} {(minutes / 60 % 24).zero_pad(2)}:{(minutes % 60).zero_pad(2)}"
}

fn optional_time_text(time: Int?) -> Text { time.map(known => time_text(known)) else "not yet" }

// Rounds up, so that a wait never looks shorter than it was.
fn hours_and_minutes(duration: Int) -> (Int, Int) {
  claim if duration >= 0 {
    duration <= result.0 * 3600 + result.1 * 60 < duration + 60 and 0 <= result.1 < 60
  }

  minutes = duration.ceil_div(60)
  (minutes / 60, minutes % 60)
}

fn duration_text(duration: Int) -> Text {
  (hours, minutes) = hours_and_minutes(duration)
  "{hours}h {minutes.zero_pad(2)}m"
}

expect duration_text(3541) == "1h 00m"
expect time_text(90_119) == "day 2 01:01"
