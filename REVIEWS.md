# Reviews

## 2027-01-08, at 9d00393

Tried on the built program: the 16 given cases, odd numbers and names, broken files, runs of a year,
56 drones from one base, and 32,000 generated stations with limits, losses, outages, stops and poor
radios, of which about 27,000 were accepted. None panicked. In the 21,000 whose charts I checked, the
survivors ended up holding all that they could reach, and no drone that began within its limit passed
it before one was given up on. I found two bugs.

### Bug 1. After an outage, two drones trade stretches, and the worn one stays past its limit for good

    {"hours": 720, "chargers_km": [0, 30], "radio": {"range_km": 1},
     "sections": [{"name": "Gate", "km": 6}, {"name": "Bore", "km": 12}, {"name": "Creek", "km": 12}],
     "drones": [
      {"name": "Kestrel", "speed_kmh": 60, "range_km": 100, "recharge_minutes": 30, "base_km": 0,
       "max_stretch_km": 10, "radio_outages": [{"from_hour": 10, "to_hour": 14}]},
      {"name": "Galah", "speed_kmh": 60, "range_km": 100, "recharge_minutes": 30, "base_km": 30,
       "max_stretch_km": 25}]}

**The right answer.** Once they hear each other again, Kestrel should go back to a stretch of at most
10 km. Kestrel on km 0-6 and Galah on km 6-30 fits both limits, and they flew that for ten hours. The
ticket, README.md and NOTES.md say that two drones choose among the divisions that keep both within
their limits, and that a drone stays past its limit only until a bargain can fit both.

**What it did.** Each gives up on the other at 11:37, and holds km 0-30. Then, at 14:13:

    Kestrel has km 6-30
    Galah has km 0-6

Nothing moves for the rest of the 30 days, though they miss no meeting. So Kestrel flies 24 km on a
limit of 10, with no warning. Seeds 1 to 8 all do it, and so does an outage that ends at hour 12.

Drones that start at the wrong ends are stuck too. With no outage and the two bases exchanged, Kestrel
keeps km 18-30, which is 12 km, for the whole run.

### Bug 2. A spare keeps giving up on a healthy drone whose stretch lies inside another's

    {"hours": 720, "chargers_km": [35], "radio": {"range_km": 1},
     "sections": [{"name": "West", "km": 35}, {"name": "Yards", "km": 5}, {"name": "East", "km": 35}],
     "drones": [
      {"name": "Kestrel", "speed_kmh": 120, "range_km": 20, "recharge_minutes": 0, "base_km": 35},
      {"name": "Galah", "speed_kmh": 45, "range_km": 100, "recharge_minutes": 30, "base_km": 35},
      {"name": "Spare", "speed_kmh": 60, "range_km": 20, "recharge_minutes": 20, "base_km": 35}]}

**The right answer.** The opening territories should stand, and nobody should be given up on. No drone
is lost, the radio loses nothing, there are no stops, and no bargain moves a boundary before the first
alarm. NOTES.md allows "occasional false alarms while boundaries move".

**What it did.** The chart has "Spare doesn't hear Kestrel" 160 times, and "Spare gives up on Kestrel"
40 times, from day 2 04:43 to day 29 18:13. Spare keeps taking km 35-40 and handing it back. Seeds 1 to
8 give up 34 to 46 times. This is rare: 7 of 9,103 stations were still giving up on live drones again
and again after nine days.

### For the owner to decide

README.md or NOTES.md allows each of these, but they could hurt a manager.

- **Should a drone whose own radio has failed end up with most of the fence?** Take six 10 km sections,
  chargers and bases at km 0, 30 and 60, and three drones like bug 1's with limits of 10, 30 and 30.
  Give the first an outage from hour 10 to 18. It gives up on both others, and then keeps km 10-60 for
  good, at five times its limit, while the third stands by. No two drones can fit the fence, so no
  bargain shrinks its stretch. Counting bug 1, 139 of 4,977 stations with one 14-hour outage began
  within their limits and ended past them.
- **Should a worn drone cover for a lost one, when another has room?** In examples/station.json, give
  Galah a limit of 35 and Wedgie one of 40. After the loss, Wedgie keeps 76 km for good, while Galah has
  20, and Kestrel, with no limit, has 40.
- **Should the report say when a drone is past its limit?** It never does. Bug 1's Kestrel alone gets
  all 30 km at the opening, with exit code 0, though the ticket says that a drone takes on no stretch
  that's longer than its limit.
- **Is over a week too long to cover a loss in short days?** With four hours of daylight, one of two
  drones on a 77 km fence was lost at hour 0. The survivor held one section inside the lost drone's
  stretch, and gave up on it at hour 199.

## 2027-01-08, second review, at 0d3eac2

The code is as it was, so bugs 1 and 2 stand. This time I looked at whether sections get inspected,
damage gets found and word gets home. I ran about 17,500 accepted generated stations for 20 days each,
with repeated groundings, slow chargers, radios of up to 300 km, delays of up to ten minutes, and
several losses and outages. None panicked or hung. Links, pipes, a byte order mark, CRLF, a repeated
key, a file given twice over, the extreme seeds and a full disk were all handled. A year with 1,000
groundings or 2,000 pieces of damage takes under 7 s, and so do ten days with 5,000 sections. The
slowest runs, of 12 and 56 drones with radios of 300 km or more, took 31 s. I found two more bugs.

### Bug 3. Short, repeated groundings leave fence unchecked for weeks, with no alarm

Both inputs need their `groundings` written out.

**A loss is never noticed.** Ground the drones for half an hour in every eight, from hour 8 to 8.5,
16 to 16.5, and so on up to 472 to 472.5.

    {"hours": 480, "chargers_km": [0], "radio": {"range_km": 1},
     "sections": [{"name": "Gate", "km": 15}, {"name": "Bore", "km": 15}],
     "drones": [
      {"name": "Kestrel", "speed_kmh": 60, "range_km": 60, "recharge_minutes": 480, "base_km": 0},
      {"name": "Galah", "speed_kmh": 90, "range_km": 60, "recharge_minutes": 360, "base_km": 0,
       "lost_at_hour": 30}],
     "groundings": [{"from_hour": 8, "to_hour": 8.5}, ...]}

*The right answer.* By SPEC.md and rule 5, Kestrel should give up on Galah and inspect Bore. The whole
fence is an hour's flight, there and back. With no groundings, it takes over on day 3 at 06:09.

*What it did.* The chart ends at "Galah is lost at km 0", on day 2. Kestrel flies Gate 218 times in the
run, and never counts a miss. Bore goes unchecked for 455 hours, of which 427 are flying time. Seeds 1
to 8 all do it. With `hours` at 520, Kestrel takes over on day 21, after the last grounding.

**A healthy drone stops inspecting its stretch, and records stop getting home.** Ground them for half
an hour in every six, from hour 6 to 6.5, and so on up to 474 to 474.5.

    {"hours": 480, "chargers_km": [0, 55], "radio": {"range_km": 1},
     "sections": [{"name": "Gate", "km": 10}, {"name": "Bore", "km": 15}, {"name": "Creek", "km": 10},
      {"name": "Ridge", "km": 20}],
     "drones": [
      {"name": "Kestrel", "speed_kmh": 90, "range_km": 80, "recharge_minutes": 480, "base_km": 55},
      {"name": "Galah", "speed_kmh": 45, "range_km": 80, "recharge_minutes": 480, "base_km": 55},
      {"name": "Brolga", "speed_kmh": 60, "range_km": 60, "recharge_minutes": 180, "base_km": 55}],
     "damage": [{"what": "Wire down", "km": 20, "hour": 10}, {"what": "Dingo dig", "km": 40, "hour": 10}],
     "groundings": [{"from_hour": 6, "to_hour": 6.5}, ...]}

*The right answer.* Brolga holds Bore, and README.md says that a drone flies back and forth over its
stretch, and leaves as soon as its route fits before the next stop. Its trip takes 50 minutes, and the
groundings are 5.5 hours apart. With none, Bore waits at most 3h 36m, and the homestead hears of both
pieces of damage on day 1.

*What it did.* Bore gets 4 inspections, and then none for 475h 37m. "Wire down" is "not found". Kestrel
finds "Dingo dig" on day 1 at 13:30, and the homestead is never told. The chart shows nothing wrong.
Seeds 1 and 6 do it, and the others up to 8 don't.

Of 573 small stations with a loss and a half-hour grounding every 4 to 12 hours, 85 ended with reachable
fence still the lost drone's. Records also stopped getting home, though rarely, with `daylight` and one
grounding a day.

### Bug 4. A spare keeps giving up on a healthy drone whose stretch has no charger

This is like bug 2, but no stretch lies inside another's, so a fix should be tried on both.

    {"hours": 720, "chargers_km": [4], "radio": {"range_km": 1},
     "sections": [{"name": "Gate", "km": 2}, {"name": "Bore", "km": 8}],
     "drones": [
      {"name": "Kestrel", "speed_kmh": 45, "range_km": 60, "recharge_minutes": 20, "base_km": 4},
      {"name": "Galah", "speed_kmh": 60, "range_km": 100, "recharge_minutes": 240, "base_km": 4},
      {"name": "Spare", "speed_kmh": 90, "range_km": 60, "recharge_minutes": 240, "base_km": 4}]}

**The right answer.** The first minute's division, with Galah on km 0-2 and Kestrel on km 2-10, should
stand, and nobody should be given up on. There are no losses or stops, and the radio loses nothing.
NOTES.md allows only "occasional false alarms while boundaries move". Without Spare, there's no miss.

**What it did.** "Spare gives up on Galah" 104 times, from day 1 06:19 to day 30 23:40, and km 0-2 keeps
going round the three drones. Seeds 1 to 8 give up 103 or 104 times.

### For the owner to decide

NOTES.md allows both of these, but they could hurt a manager.

- **Should a drone keep a stretch that the groundings never let it fly?** Take sections of 5 and 60 km,
  one charger at km 0, daylight from 6 to 18, and a grounding from 10 to 14 on each of 20 days. Two drones
  have a range of 150 km. The first flies at 30 km/h and charges in 30 minutes, and the second flies at 90
  and charges in 300. The first holds everything, though its trip is longer than four hours. The second,
  which needs 87 minutes, stands by. Neither section is inspected once in 160 hours of flying time, not
  even the 5 km beside the charger, and the exit code is 0.
- **Should damage that's dated after the run be listed as "not found"?** In a run of 24 hours, damage at
  hour 100 is shown as having happened on day 5, and reads as if the drones had missed it.
