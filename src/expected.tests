// The report that a run should print, going by what the watcher saw. It shares no code with the
// real one. Lines are compared word by word, and src/main.tests checks how the columns line up.
import ./builders { in_seconds }
import ./timeline { Event }
import ./watcher { Sample, Watcher }

fn km(metres: Int) -> Text {
  var text = "{metres / 1000}.{(metres % 1000).zero_pad(3)}"
  while text.ends_with("0") { _ = text.pop() }
  copy text.trim_suffix(".")
}

fn clock(time: Int?) -> Text {
  second = time else return "not yet"
  hour = second % 86_400 / 3600
  "day {second / 86_400 + 1} {hour.zero_pad(2)}:{(second % 3600 / 60).zero_pad(2)}"
}

const letters = "ABCDEFGHIJKLMNOPQRSTUVWXYZ"

fn letter(id: Int) -> Text { copy letters[id % 26..id % 26 + 1] }

fn picture(posts: [Int], sample: Sample) -> Text {
  cells = List.filled_by(48, column => {
    middle = posts[posts.size - 1] * (2 * column + 1) / 96
    section = posts.count(post => post <= middle) - 1
    match sample.survivors.filter(id => sample.holds[id][section]) {
      [] => "."
      [id] => letter(id)
      else => "*"
    }
  })

  cells.join("")
}

fn holding(posts: [Int], holds: [Bool]) -> Text {
  var spans = List<Text>(), from = 0
  for section, is_held in holds {
    if not is_held { continue }
    if holds.get(section - 1) != true { from = posts[section] }
    if holds.get(section + 1) != true { spans.push("{km(from)}-{km(posts[section + 1])}") }
  }

  if spans.is_empty() { "stands by" } else { "has km {spans.join(", ")}" }
}

fn event_note(watcher: Watcher, event: Event) -> Text {
  drones = watcher.station.drones
  limit = watcher.station.missed_meetings
  what = match event.happening {
    :lost(position) => "is lost at km {km(position)}"
    :noticed(miss) if miss.count >= limit => "gives up on {drones[miss.peer].name}"
    :noticed(miss) =>
      "doesn't hear {drones[miss.peer].name} (missed meeting {miss.count} of {limit})"
  }

  "{drones[event.drone].name} {what}"
}

fn chart_lines(watcher: Watcher) -> List<Text> {
  posts = watcher.posts
  var lines: List<Text> = ["Territories", "km 0 {km(posts[posts.size - 1])}"]
  for index, sample in watcher.samples {
    var notes = sample.events.map(event => event_note(watcher, event))
    for id, holds in sample.holds {
      if index == 0 or holds != watcher.samples[index - 1].holds[id] {
        notes.push("{watcher.station.drones[id].name} {holding(posts, holds)}")
      }
    }

    if notes.is_empty() { continue }
    notes[0] = "{clock(sample.time)} {picture(posts, sample)} {notes[0]}"
    lines.append(notes)
  }

  lines.push("")
  for id, drone in watcher.station.drones {
    var line = "{letter(id)} {drone.name}"
    if drone.max_stretch_km is some(limit) { line.add(" (limit {km(limit.units)} km)") }
    lines.push(line)
  }

  lines + ["* more than one drone", ". a lost drone's, and not taken over"]
}

fn damage_lines(watcher: Watcher) -> List<Text> {
  station = watcher.station
  if station.damage.is_empty() { return ["Damage", "none"] }
  var lines: List<Text> = ["Damage", "what km happened found by homestead told"]
  for index, damage in station.damage {
    outcome = if watcher.sightings[index].min_by(sighting => sighting.time) is some(first) {
      "{clock(first.time)} {station.drones[first.drone].name} {clock(watcher.told_at[index])}"
    } else {
      "not found"
    }

    lines.push("{damage.what} {km(damage.km.units)} {clock(in_seconds(damage.hour))} {outcome}")
  }

  lines
}

fn duration(seconds: Int) -> Text {
  minutes = (seconds + 59) / 60
  "{minutes / 60}h {(minutes % 60).zero_pad(2)}m"
}

fn section_lines(watcher: Watcher) -> List<Text> {
  has_fields = watcher.station.groundings.size > 0 or watcher.station.daylight is not none
  extra = if has_fields { " in flying time" } else { "" }
  var lines: List<Text> = [
    "Sections",
    "section km inspections longest unchecked{extra} homestead's latest",
  ]
  for n, section in watcher.station.sections {
    span = "{km(watcher.posts[n])}-{km(watcher.posts[n + 1])}"
    var wait = duration(watcher.longest_wait(n))
    most_flying = watcher.flying_waits[n].max() else panic("a section has a wait")
    if has_fields { wait.add(" {duration(most_flying)}") }
    latest = clock(watcher.homestead.last_inspected[n])
    lines.push("{section.name} {span} {watcher.inspection_times[n].size} {wait} {latest}")
  }

  lines
}

pub fn check_report(printed: Str, watcher: Watcher) {
  expected = chart_lines(watcher) + [""] + damage_lines(watcher) + [""] + section_lines(watcher)
  lines = printed.lines().map(line => line.words().list().join(" "))
  for index, line in expected { expect lines.get(index) == line }
  expect lines.size == expected.size
}
