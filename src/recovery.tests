// Checks that the survivors cover for lost drones, in runs that are too long for the watcher. These
// look only at how a run turns out, so they check none of the other rules.
import ./reach { ReachModel }
import ./simulation { World }
import ./station { Station }

fn survivors_of(station: Station) -> List<Int> {
  ids = List.filled_by(station.drones.size, id => Int(id))
  ids.filter(id => station.drones[id].lost_at_hour is none)
}

// Runs until the survivors hold all that they can reach, and have inspected it since the first day,
// when the losses happen. That can take months of short days, so it only looks once a day.
pub fn check_recovery_within(days: Int, station: Station, seed: Int) {
  survivors = survivors_of(station)
  owed = ReachModel(station).sections_for(survivors)
  var world = World(station, seed), day = 0
  while not owed.all(section => is_recovered(world, survivors, section)) {
    expect day < days
    for now in day * 86_400..(day + 1) * 86_400 { world.tick(now) }
    day += 1
  }
}

fn is_recovered(world: World, survivors: [Int], section: Int) -> Bool {
  survivors.any(id => world.fleet.drones[id].ledger.deeds[section].holder == id)
    and world.coverage[section].last_checked > 86_400
}

// No section that a survivor can reach waits longer than this, at any time in the run.
pub fn check_waits_within(days: Int, station: Station, seed: Int) {
  world = simulation.run(station, seed)
  for section in ReachModel(station).sections_for(survivors_of(station)) {
    expect world.longest_unchecked(section) <= days * 86_400
  }
}
