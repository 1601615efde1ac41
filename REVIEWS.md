# Reviews

## 2027-01-08, at 9d00393

Tried on the built program: the 16 given cases, odd numbers and names, broken files, runs of a year,
56 drones from one base, and 32,000 generated stations with limits, losses, outages, stops and poor
radios, of which about 27,000 were accepted. None panicked. In the 21,000 whose charts I checked, the
survivors ended up holding all that they could reach, and no drone that began within its limit passed
it before one was given up on. I found two bugs.

### Bug 1. After an outage, two drones trade stretches, and the worn one stays past its limit for good

    {"hours": 720, "chargers_km": [0, 30], "radio": {"range_km": 1},
     "sections": [{"name": "Gate", "km": 6}, {"name": "Bore", "km": 12}, {"name": "Creek", "km": 12}],
     "drones": [
      {"name": "Kestrel", "speed_kmh": 60, "range_km": 100, "recharge_minutes": 30, "base_km": 0,
       "max_stretch_km": 10, "radio_outages": [{"from_hour": 10, "to_hour": 14}]},
      {"name": "Galah", "speed_kmh": 60, "range_km": 100, "recharge_minutes": 30, "base_km": 30,
       "max_stretch_km": 25}]}

**The right answer.** Once they hear each other again, Kestrel should go back to a stretch of at most
10 km. Kestrel on km 0-6 and Galah on km 6-30 fits both limits, and they flew that for ten hours. The
ticket, README.md and NOTES.md say that two drones choose among the divisions that keep both within
their limits, and that a drone stays past its limit only until a bargain can fit both.

**What it did.** Each gives up on the other at 11:37, and holds km 0-30. Then, at 14:13:

    Kestrel has km 6-30
    Galah has km 0-6

Nothing moves for the rest of the 30 days, though they miss no meeting. So Kestrel flies 24 km on a
limit of 10, with no warning. Seeds 1 to 8 all do it, and so does an outage that ends at hour 12.

Drones that start at the wrong ends are stuck too. With no outage and the two bases exchanged, Kestrel
keeps km 18-30, which is 12 km, for the whole run.

### Bug 2. A spare keeps giving up on a healthy drone whose stretch lies inside another's

    {"hours": 720, "chargers_km": [35], "radio": {"range_km": 1},
     "sections": [{"name": "West", "km": 35}, {"name": "Yards", "km": 5}, {"name": "East", "km": 35}],
     "drones": [
      {"name": "Kestrel", "speed_kmh": 120, "range_km": 20, "recharge_minutes": 0, "base_km": 35},
      {"name": "Galah", "speed_kmh": 45, "range_km": 100, "recharge_minutes": 30, "base_km": 35},
      {"name": "Spare", "speed_kmh": 60, "range_km": 20, "recharge_minutes": 20, "base_km": 35}]}

**The right answer.** The opening territories should stand, and nobody should be given up on. No drone
is lost, the radio loses nothing, there are no stops, and no bargain moves a boundary before the first
alarm. NOTES.md allows "occasional false alarms while boundaries move".

**What it did.** The chart has "Spare doesn't hear Kestrel" 160 times, and "Spare gives up on Kestrel"
40 times, from day 2 04:43 to day 29 18:13. Spare keeps taking km 35-40 and handing it back. Seeds 1 to
8 give up 34 to 46 times. This is rare: 7 of 9,103 stations were still giving up on live drones again
and again after nine days.

### For the owner to decide

README.md or NOTES.md allows each of these, but they could hurt a manager.

- **Should a drone whose own radio has failed end up with most of the fence?** Take six 10 km sections,
  chargers and bases at km 0, 30 and 60, and three drones like bug 1's with limits of 10, 30 and 30.
  Give the first an outage from hour 10 to 18. It gives up on both others, and then keeps km 10-60 for
  good, at five times its limit, while the third stands by. No two drones can fit the fence, so no
  bargain shrinks its stretch. Counting bug 1, 139 of 4,977 stations with one 14-hour outage began
  within their limits and ended past them.
- **Should a worn drone cover for a lost one, when another has room?** In examples/station.json, give
  Galah a limit of 35 and Wedgie one of 40. After the loss, Wedgie keeps 76 km for good, while Galah has
  20, and Kestrel, with no limit, has 40.
- **Should the report say when a drone is past its limit?** It never does. Bug 1's Kestrel alone gets
  all 30 km at the opening, with exit code 0, though the ticket says that a drone takes on no stretch
  that's longer than its limit.
- **Is over a week too long to cover a loss in short days?** With four hours of daylight, one of two
  drones on a 77 km fence was lost at hour 0. The survivor held one section inside the lost drone's
  stretch, and gave up on it at hour 199.
