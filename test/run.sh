#!/bin/sh
# Runs the built program, $PROGRAM, on real files.
set -eu

cat > station.json <<'END'
{"reserve_kw": 10, "boiler_litres_per_kwh": 0.1, "generators": [
  {"name": "A", "rating_kw": 60, "litres_per_hour": [2, 5, 8, 11, 14],
   "heat_kw": [0, 15, 30, 45, 60], "start_litres": 5, "min_run_hours": 1},
  {"name": "B", "rating_kw": 100, "litres_per_hour": [4, 9, 14, 19, 24],
   "heat_kw": [0, 25, 50, 75, 100], "start_litres": 5, "min_run_hours": 1},
  {"name": "C", "rating_kw": 200, "litres_per_hour": [8, 18, 28, 38, 48],
   "heat_kw": [0, 50, 100, 150, 200], "start_litres": 5, "min_run_hours": 1}]}
END

printf 'time,load_kw,heat_kw\n2027-06-21 18:00,400,0\n' > forecast.csv
code=0
"$PROGRAM" station.json forecast.csv > out || code=$?
test "$code" = 1
grep -qF '50.0 kW' out

# The sheet leaves the shortfall to standard error, so losing that is losing output.
code=0
"$PROGRAM" --switches station.json forecast.csv > out 2> warnings || code=$?
test "$code" = 1
grep -qF '50.0 kW' warnings
if [ -w /dev/full ]; then
  code=0
  "$PROGRAM" --switches station.json forecast.csv > out 2> /dev/full || code=$?
  test "$code" = 3
fi

# The same goes for a warning, with or without the sheet. B is stopped too near its job to start.
job='{"from": "2027-06-21 20:00", "until": "2027-06-21 21:00"}'
sed "/25, 50, 75/s/\"min_run_hours\": 1/\"min_run_hours\": 2, \"maintenance\": [$job]/" \
  station.json > serviced.json
printf 'time,load_kw,heat_kw\n2027-06-21 18:00,10,0\n' > forecast.csv
for option in '' --switches; do
  "$PROGRAM" $option serviced.json forecast.csv > out 2>&1
  tail -n 1 out | grep -qF 'Warning: B is left stopped'
  if [ -w /dev/full ]; then
    code=0
    "$PROGRAM" $option serviced.json forecast.csv > out 2> /dev/full || code=$?
    test "$code" = 3
    "$PROGRAM" $option station.json forecast.csv > out 2> /dev/full
  fi
done
