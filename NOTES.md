# Notes

## Rules that must always hold
1. Every section is some drone's job, however a boundary exchange is interrupted. Overlap is allowed.
2. No drone sets off on a leg without the charge to reach a charger afterward.
3. A section counts as inspected only when one drone has flown its whole length.
4. Drones learn from each other, and the homestead from them, only while they're within radio range,
   and never during an outage.
5. When a drone never comes back, the survivors take over all of its stretch that they can reach,
   and keep inspecting it. That holds however short the days are, and however often groundings come,
   provided that the survivors' trips fit between stops.
6. The report never shortens the wait between a section's inspections, and lists all damage, found or
   not.
7. No drone is in the air during a stop, and every drone that isn't lost spends it at a charger. A
   stop is a night or a grounding, and the rest is flying time.
8. A stop never counts as a missed meeting. Nobody counts a miss or gives up on a drone during one,
   and it isn't time spent waiting.
9. Two drones that fitted their limits before giving up on each other fit them again once they're
   back in touch. The exception is that drones may change sides while they think that another is
   lost. So after an outage, a fleet of three or more may rarely leave one past its limit.
10. No bargain takes a drone past its limit, `max_stretch_km`, or further past it, however the
    exchange is interrupted. A stretch runs from the start of a drone's first section to the end of its
    last, with any others' sections between. Exactly the limit is allowed.
11. With no losses or outages, a clear radio of at least 1 km and boundaries at rest, a spare gives up
    on nobody. A spare is a drone with no sections, and boundaries are at rest once it has heard of
    the last move. The exception is a drone that groundings shut in beyond the spare's reach. The
    spare may give up on that one, since covering the fence comes first.

## Other rules
These add to what SPEC.md and README.md say.

### The station
- The fence is a line with two ends, with every charger on it. A charger serves any number of drones at
  once, at a steady rate.
- Drones share a clock, and know the fence, the chargers and each other's speeds, batteries and limits.
- Chargers and radios work during stops, and losses, outages and damage keep their times. Drones may
  bargain, and act on word of a loss, during a stop.

### The radio
- No radio is refused for being poor.
- A drone sends a beacon every ten seconds, and is only noticed if one is heard. The beacon gives the
  time of the latest meeting that it has booked.
- A late message arrives if the two drones are in earshot when it's due, even if they parted meanwhile.
- The homestead only listens, and relays nothing.

### Flying
- Each leg's time is rounded up to a second. Waiting uses no charge.
- A trip may end just as a stop begins. A drone whose stretch has no charger leaves once one lap fits.
- A drone flies on past the end of its stretch to a charger, if waiting for a gap with room to turn back
  would take over a day longer.
- A drone is *shut in* if gaps that are too short for its trips would make its way back take over two
  days, and have it pass up over three times as much flying time as it uses.

### Dividing the fence
- At the opening, each pairing of a drone with a section that it can reach is tried, nearest first,
  from the base to the section's middle, which is rounded down to a metre. The drone gets the section if
  nobody has it yet and it fits the limit. A section that's left over goes to the drone, among those that
  can reach it, whose stretch from the pairings is nearest to its middle, or whose base is if it has none.
  Ties go to the first drone in the file, and then to the section nearer the fence's start.
- Drones bargain in pairs, until no two neighbors can shorten their longer lap. That can fall short of
  the best division for the fleet, and can leave a drone a spare for good. Among divisions that are equally
  far past the limits, the shortest longer lap wins, and then the fewest sections moved.
- A lap is timed from a full battery to a full battery, with any trip to a charger. For a stretch with no
  charger, that's from the nearest one, even if the drone could fly several laps on a charge. Bargains
  count no time that's lost to stops.
- A drone's limit holds all through a bargain. If it has no room for new sections until it has let go of
  old ones, the other drone takes first, and an interruption can then leave it with less, or none, until
  the next exchange. It also takes nothing that would leave it past its limit, or further past, once the
  drones that it covers for and knows to be alive have their sections back.

### Meetings and misses
- A meeting lasts three minutes. A drone that has time for a whole extra lap before one flies it.
- A meeting's time allows for a full charge after a stop, and at a charger it may be during one. Neighbors
  book none if either is shut in, if a hundred tries find no room, or if stops would put it off by more
  flying time than six hours and a full charge. Each then waits an extra lap if the other has a second
  boundary, and allows for a full charge if its stretch has no charger.
- A wait lasts through stops. A drone that's called away comes back to finish it, and the flying time that
  it spends away counts as waiting. The wait is longer if stops would keep the neighbor at a charger in
  flying time, unless it's shut in. A drone that's late for a meeting, with a stop since it was booked,
  counts no miss.
- A drone waits by what it last knew of its neighbor's lap, so there are occasional false alarms while
  boundaries move, as there are when a radio fails. Any signal from a neighbor clears its missed meetings.
- A drone may hold sections on both sides of others', if they can't reach those. It flies over theirs.
  Each trip over all of those without hearing their holder is one missed meeting.
- A lost drone's stretch stays assigned to it until a neighbor gives up on it. A section that no
  survivor can reach stays so for good. A live drone that was given up on doesn't get back the sections
  that another drone has since bargained for.
- A spare counts no miss until the drone that it watches has had time for a lap since it was last heard,
  with its longest wait at each end. If that drone is shut in, a spare that can reach any section looks for
  it as far as its reach allows, and each search in vain is one missed meeting. If it gives up and can't
  reach that drone's sections, it moves to the nearest post, to watch the next.

### The report
- Time at a charger doesn't spoil an inspection. Any drone's flight counts, whoever holds the section,
  and even if the drone is lost before passing on the record. A section is unchecked from the end of one
  inspection to the end of the next.
- "in flying time" is shown even if the file's daylight and groundings stop nothing.
- Damage is found when a drone flies over it and finishes that leg, so not if the drone is lost or the
  run ends first. It's never repaired. The report names the drone that was over it first, or in a tie,
  the first to finish its leg.
- The chart is sampled each minute, so it may not show a shorter overlap, and a miss in the last
  seconds before a stop is shown at the stop's first minute. Its letters repeat after 26 drones.
