// The report that a run should print, going by what the watcher saw. It shares no code with the
// real one. Lines are compared word by word, and src/main.tests checks how the columns line up.
import ./watcher { Watcher, in_seconds }

fn km(metres: Int) -> Text {
  var text = "{metres / 1000}.{(metres % 1000).zero_pad(3)}"
  while text.ends_with("0") { _ = text.pop() }
  copy text.trim_suffix(".")
}

fn clock(time: Int?) -> Text {
  second = time else return "not yet"
  hour = second % 86_400 / 3600
  "day {second / 86_400 + 1} {hour.zero_pad(2)}:{(second % 3600 / 60).zero_pad(2)}"
}

fn damage_lines(watcher: Watcher) -> List<Text> {
  station = watcher.station
  if station.damage.is_empty() { return ["Damage", "none"] }
  var lines: List<Text> = ["Damage", "what km happened found by homestead told"]
  for index, damage in station.damage {
    outcome = if watcher.sightings[index].min_by(sighting => sighting.time) is some(first) {
      "{clock(first.time)} {station.drones[first.drone].name} {clock(watcher.told_at[index])}"
    } else {
      "not found"
    }

    lines.push("{damage.what} {km(damage.km.units)} {clock(in_seconds(damage.hour))} {outcome}")
  }

  lines
}

fn section_lines(watcher: Watcher) -> List<Text> {
  var lines: List<Text> = [
    "Sections",
    "section km inspections longest unchecked homestead's latest",
  ]
  for n, section in watcher.station.sections {
    span = "{km(watcher.posts[n])}-{km(watcher.posts[n + 1])}"
    minutes = (watcher.longest_wait(n) + 59) / 60
    wait = "{minutes / 60}h {(minutes % 60).zero_pad(2)}m"
    latest = clock(watcher.homestead.last_inspected[n])
    lines.push("{section.name} {span} {watcher.inspection_times[n].size} {wait} {latest}")
  }

  lines
}

pub fn check_report(printed: Str, watcher: Watcher) {
  expected = damage_lines(watcher) + [""] + section_lines(watcher)
  lines = printed.lines().map(line => line.words().list().join(" ")).last_items(expected.size)
  for index, line in expected { expect lines.get(index) == line }
}
