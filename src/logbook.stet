// The inspection records that drones pass to each other and to the homestead.

// `damage` stands for a photograph: two drones that see the same break give it the same number.
pub data Finding { damage: Int, time: Int, drone: Int }

pub type Logbook {
  pub readonly last_inspected: List<Int?>,
  pub readonly findings: Map<Int, Finding> = Map(),
}

pub fn Logbook.new(section_count: Int) -> Logbook {
  Logbook { last_inspected: List.filled(section_count, none) }
}

pub fn Logbook.add_inspection(edit self, section: Int, time: Int) {
  @last_inspected[section] = max(@last_inspected[section] else time, time)
}

// Keeps the earliest sighting of each piece of damage.
pub fn Logbook.add_finding(edit self, finding: Finding) {
  if @findings.get(finding.damage) is some(known) and known.time <= finding.time { return }
  @findings[finding.damage] = finding
}

// Swapping records never makes up an inspection.
pub spec fn Logbook.follows(self, before: Logbook, heard: Logbook) -> Bool {
  @last_inspected.size == before.last_inspected.size == heard.last_inspected.size
    and every section, time in @last_inspected {
      time == before.last_inspected[section] or time == heard.last_inspected[section]
    }
}

pub fn Logbook.merge(edit self, heard: Logbook) {
  require heard.last_inspected.size == @last_inspected.size
  claim @follows(old self, heard)

  for section, last in heard.last_inspected {
    if last is some(time) { @add_inspection(section, time) }
  }

  for _, finding in heard.findings { @add_finding(finding) }
}

test "merged records have the latest inspections and the earliest sightings" {
  var ours = Logbook(3), theirs = Logbook(3)
  ours.add_inspection(0, 50)
  ours.add_finding(Finding { damage: 7, time: 40, drone: 0 })
  theirs.add_inspection(0, 20)
  theirs.add_inspection(1, 30)
  theirs.add_finding(Finding { damage: 7, time: 15, drone: 1 })

  ours.merge(theirs)
  expect ours.last_inspected == [50, 30, none]
  expect ours.findings.values() == [Finding { damage: 7, time: 15, drone: 1 }]
}
