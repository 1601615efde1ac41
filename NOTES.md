# Notes

## Rules that must always hold
1. Every section is some drone's job, however a boundary exchange is interrupted. Overlap is allowed.
2. No drone sets off on a leg without the charge to reach a charger afterward.
3. A section counts as inspected only when one drone has flown its whole length.
4. Drones learn from each other, and the homestead from them, only while they're within radio range,
   and never during an outage.
5. When a drone never comes back, the survivors take over all of its stretch that they can reach,
   and keep inspecting it. That holds however short the days are, and however often groundings come,
   provided that the survivors' trips fit between stops.
6. The report never shortens the wait between a section's inspections, and lists all damage, found or
   not.
7. No drone is in the air during a stop, and every drone that isn't lost spends it at a charger. A
   stop is a night or a grounding, and the rest is flying time.
8. A stop never counts as a missed meeting. Nobody counts a miss or gives up on a drone during one,
   and it isn't time spent waiting.
9. Two drones that fitted their limits before giving up on each other fit them again once they're
   back in touch. The exception is that drones may change sides while they think that another is
   lost. So after an outage, a fleet of three or more may rarely leave one past its limit.
10. No bargain takes a drone past its limit, `max_stretch_km`, or further past it, however the
    exchange is interrupted. A stretch runs from the start of a drone's first section to the end of its
    last, with any others' sections between. Exactly the limit is allowed.
11. With no losses or outages, a clear radio of at least 1 km and boundaries at rest, a spare gives up
    on nobody. A spare is a drone with no sections, and boundaries are at rest once it has heard of
    the last move. The exception is a drone that groundings shut in beyond the spare's reach. The
    spare may give up on that one, since covering the fence comes first.

## Other rules
- The fence is a line with two ends, with every charger on it.
- A station is refused if no drone can fly one of its sections and get back to a charger.
- A drone's reach needs each trip, between chargers or out from one and back, to fit its battery and
  one day's daylight. Each leg's time is rounded up to a second. Groundings don't change reach.
- A drone fills up, and leaves a charger at the first second from which its route gets it to a charger
  by the time that the next stop begins. One that's held up on the way breaks off in time.
- A drone whose stretch has no charger leaves once one lap fits.
- A drone flies on past the end of its stretch to a charger, if waiting for a gap with room to turn back
  would take over a day longer.
- Chargers and radios work during stops, and losses, outages and damage keep their times. Drones may
  bargain, and act on word of a loss, during a stop.
- Neighbors book meetings that both can keep, allowing for stops and for a full charge after one. At
  a charger, that may be during a stop. They book none, and find each other by waiting, if either is
  shut in, if a hundred tries find no room, or if stops would put it off by more flying time than six
  hours and a full charge. Each then waits an extra lap if the other has a second boundary, and allows
  for a full charge if its stretch has no charger.
- A drone is *shut in* if gaps that are too short for its trips would make its way back take over two
  days, and have it pass up over three times as much flying time as it uses.
- A drone that a stop calls away from a wait comes back to finish it. The flying time that it spends
  away counts as waiting, or in very short days it could never give up.
- A wait is longer if stops would keep the neighbor at a charger in flying time, unless it's shut in.
  A drone that's late for a meeting, with a stop since it was booked, counts no miss.
- Waiting uses no charge.
- A lost drone's stretch stays assigned to it until a neighbor gives up on it. A section that no
  survivor can reach stays so for good.
- Drones bargain in pairs, until no two neighbors can shorten their longer lap. That can fall short of
  the best division for the fleet, and can leave a drone standing by for good.
- A drone goes past its limit to cover for a lost one. The owner has settled that.
- A section that fits nobody's limit at the opening is assigned anyway. The owner has settled that too.
  It goes to the drone, among those that can reach it, whose stretch from the pairings is nearest to its
  middle. A drone with no stretch counts from its base, and the first in the file wins a tie.
- Two drones choose among the divisions that keep both within their limits. If there's none, they choose
  the one with the fewest km past the limits in total that takes neither past its own, or further past.
  If none lowers the total, nothing moves. Ties go to the shortest longer lap, then the fewest sections
  moved.
- A drone takes nothing that would leave it past its limit, or further past, once the drones that it
  covers for and knows to be alive have their sections back.
- A drone that has no room for its new sections until it has let go of old ones has the other drone
  take first. If that exchange is interrupted, it can be left with less, or none, until the next.
- A drone waits by what it last knew of its neighbor's lap, so there are occasional false alarms while
  boundaries move.
- No radio is refused for being poor.
- Drones share a clock, and know the fence, the chargers and each other's speeds, batteries and limits.
- At the opening, each pairing of a drone with a section that it can reach is tried, nearest first,
  from the base to the section's middle, which is rounded down to a metre. Ties go to the first drone
  in the file, and then to the section nearer the fence's start. The drone gets the section if nobody
  has it yet and it fits the limit.
- A spare stands by at its base, and takes over if the drone that works there goes missing. If it can't
  reach that drone's sections, it then moves to the nearest post, to watch the next.
- A spare counts no miss until that drone has had time for a lap since it was last heard, with its
  longest wait at each end. If the drone is shut in, a spare that can reach any section goes to look
  for it, as far as its reach allows, and each search in vain is one missed meeting.
- A drone may hold sections on both sides of others', if they can't reach those. It flies over theirs.
  Each trip over all of those without hearing their holder is one missed meeting.
- A lap is timed from a full battery to a full battery. For a stretch with no charger, that's from
  the nearest one, even if the drone could fly several laps on a charge. Bargains count no time that's
  lost to stops.
- A drone sends a beacon every ten seconds, and is only noticed if one is heard. The beacon gives the
  time of the latest meeting that it has booked.
- A charger serves any number of drones at once, at a steady rate.
- A meeting lasts three minutes. A drone that has time for a whole extra lap before one flies it.
- Any signal from a neighbor clears its missed meetings. A live drone can still be given up on, as
  when its radio fails or boundaries are moving fast. It keeps the sections that were taken from it
  that way, unless another drone has since bargained for them, and the taker lets go on hearing so.
- Time at a charger doesn't spoil an inspection. Any drone's flight counts, whoever holds the section,
  and even if the drone is lost before passing on the record.
- A section is unchecked from the end of one inspection to the end of the next. The start and end of
  the run count too, and the time is rounded up to a minute. Waits are per section, not per spot.
- "in flying time" is the most flying time in any one of a section's waits. It's shown if the file has
  `daylight` or lists a grounding, even if those stop nothing.
- Damage is found when a drone flies over it and finishes that leg, so not if the drone is lost or the
  run ends first. It's never repaired. The report names the drone that was over it first, or in a tie,
  the first to finish its leg.
- A late message arrives if the two drones are in earshot when it's due, even if they parted meanwhile.
- The homestead only listens, and relays nothing.
- The chart is sampled each minute, so it may not show a shorter overlap, and a miss in the last
  seconds before a stop is shown at the stop's first minute. Its letters repeat after 26 drones.
