# Notes

## Open questions
- **Is a lost drone's stretch "unassigned"?** Nobody can know of a loss at once, so it stays assigned
  to the lost drone until a neighbor gives up on it. A section that no survivor can reach stays so
  for good.
- **Does the fence close in a ring?** It's taken to be a line with two ends, with every charger on it.
- **Does waiting use charge?** No: a drone lands to wait, and its radio's draw is ignored.
- **Is bargaining in pairs good enough?** It stops when no two neighbors can shorten their longer
  lap. Sections aren't split, so that can fall short of the best division for the whole fleet: three
  equal drones may keep 5, 4 and 3 of twelve equal sections, and ten from one base may keep from 20 to
  45 km of 300. The shorter lap doesn't count, so a drone that was wrongly given up on inside
  another's stretch may stand by for good.
- **Are false alarms acceptable?** A drone waits by what it last knew of its neighbor's lap. With 2 to
  7 healthy drones on a clear radio, about one station in five reports a missed meeting and one in
  thirty gives up on a drone, nearly always while boundaries are still moving. Longer waits would
  make that rarer, and real losses slower to cover.
- **Should a very poor radio be refused?** Under about 200 m of range, drones can fly past each other
  between beacons, and count a miss. Beacons are never late, so with long delays too, a drone can keep
  hearing a neighbor whose messages don't arrive. With 50 m and 600 s, word of a loss has taken two
  weeks to reach the only drone that could cover for it.
- **Is "longest unchecked" for a section, or for each place in it?** For a section. A drone that
  shuttles along one section in 30 minutes is reported at 30, though each end waits an hour.
- **Does damage count as found before the leg is over?** No. So it's "not found" if the drone is lost,
  or the run ends, later in that leg. So is damage that's dated after the run.

## Rules that must always hold
1. Every section is some drone's job, however a boundary exchange is interrupted. Overlap is allowed.
2. No drone sets off on a leg without the charge to reach a charger afterward.
3. A section counts as inspected only when one drone has flown its whole length.
4. Drones learn from each other, and the homestead from them, only while they're within radio range,
   and never during an outage.
5. When a drone never comes back, the survivors take over all of its stretch that they can reach.
6. The report never shortens the wait between a section's inspections, and lists all damage, found or
   not.

## Other rules
- A station is refused if no drone can fly one of its sections and get back to a charger.
- Drones share a clock, and know the fence, the chargers and each other's speeds and batteries.
- Each section starts with the drone whose base is nearest to its middle, among those that can reach
  it. The first in the file wins a tie.
- A drone with no sections stands by near its base, and takes over if the drone that works there goes
  missing.
- A drone may hold sections on both sides of others', if they can't reach those. It flies over theirs.
  Each trip over all of those without hearing their holder is one missed meeting.
- A lap is timed from a full battery to a full battery. For a stretch with no charger, that's from
  the nearest one, even if the drone could fly several laps on a charge.
- A drone sends a beacon every ten seconds, and is only noticed if one is heard.
- A charger serves any number of drones at once, at a steady rate.
- A meeting lasts three minutes. A drone that has time for a whole extra lap before one flies it.
- Any signal from a neighbor clears its missed meetings. A live drone can still be given up on, as
  when its radio fails or boundaries are moving fast. It bargains again once it's heard.
- A stop to charge doesn't spoil an inspection. Any drone's flight counts, whoever holds the section,
  and even if the drone is lost before passing on the record.
- A section is unchecked from the end of one inspection to the end of the next. The start and end of
  the run count too, and the time is rounded up to a minute.
- Damage is found when a drone flies over it and finishes that leg. It's never repaired. The report
  names the drone that was over it first, or in a tie, the first to finish its leg.
- A late message arrives if the two drones are in earshot when it's due, even if they parted meanwhile.
- The homestead only listens, and relays nothing.
- The chart is sampled each minute, so it may not show a shorter overlap. Its letters repeat after 26
  drones.
