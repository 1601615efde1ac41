#!/bin/sh
# Runs the built program on a station the size of the Dingo Fence, and on the largest numbers.
set -eu

# 5,600 km in 2,000 sections, for ten days. Six of the 56 drones are lost in the first three.
awk 'BEGIN {
  printf "{\"hours\": 240, \"radio\": {\"range_km\": 2, \"loss_percent\": 15}, \"sections\": ["
  for (n = 0; n < 2000; n++) printf "%s{\"name\": \"s%d\", \"km\": 2.8}", n ? "," : "", n
  printf "], \"chargers_km\": [0"
  for (km = 25; km <= 5600; km += 25) printf ",%d", km
  printf "], \"drones\": ["
  for (n = 0; n < 56; n++) {
    printf "%s{\"name\": \"d%d\", \"speed_kmh\": %d, ", n ? "," : "", n, 50 + n * 13 % 40
    printf "\"range_km\": %d, \"recharge_minutes\": 45, ", 50 + n * 7 % 50
    if (n % 9 == 4) printf "\"lost_at_hour\": %d, ", n
    printf "\"base_km\": %d}", 50 + n * 100
  }
  print "]}"
}' > dingo.json
"$PROGRAM" dingo.json > out
[ "$(grep -c ' is lost at ' out)" = 6 ]

# Every section is listed, and none went unchecked for two days.
[ "$(awk '/^s[0-9]+ / && $4 + 0 < 48' out | wc -l)" -eq 2000 ]

# The report is pinned, so that it doesn't change by accident.
[ "$(cksum < out)" = '1587307545 197033' ]

# With nights and a muster, no section waits for two days of flying time.
sed 's/^{/{"daylight": {"from_hour": 6, "to_hour": 18}, "groundings": [{"from_hour": 30, "to_hour": 40}],/' \
  dingo.json > days.json
"$PROGRAM" days.json > out
[ "$(awk '/^s[0-9]+ / && $6 + 0 < 48' out | wc -l)" -eq 2000 ]
[ "$(cksum < out)" = '3940709422 218237' ]

# No section waits for two days of flying time, even if the drones' limits can't cover the fence.
for limit in 101 0.001; do
  sed "s/\"base_km\"/\"max_stretch_km\": $limit, &/g" days.json > worn.json
  "$PROGRAM" worn.json > out
  [ "$(grep -c "(limit $limit km)" out)" = 56 ]
  [ "$(awk '/^s[0-9]+ / && $6 + 0 < 48' out | wc -l)" -eq 2000 ]
done

cat > extreme.json <<'END'
{
  "hours": 1000,
  "sections": [{"name": "short", "km": 0.001}, {"name": "long", "km": 999999.999}],
  "chargers_km": [0, 1000000],
  "drones": [
    {"name": "slow", "speed_kmh": 1, "range_km": 1000000, "recharge_minutes": 1000000, "base_km": 1000000},
    {"name": "fast", "speed_kmh": 1000000, "range_km": 0.002, "recharge_minutes": 1000000, "base_km": 0}
  ],
  "radio": {"range_km": 1000000, "max_delay_seconds": 600, "repeat_percent": 100},
  "damage": [{"what": "hole", "km": 1, "hour": 1000000}]
}
END
"$PROGRAM" extreme.json > out
grep -Eq '^long .* 0 +1000h 00m' out
