#!/usr/bin/env python3
"""Runs the built program on a year's forecast with day-long minimum times, and checks the rules
against what it prints. Then it does so again with an essential load, and checks the sheet too."""
import json
import os
import random
import subprocess
from datetime import datetime, timedelta
from decimal import Decimal
from itertools import groupby

HOURS, MINIMUM, RESERVE = 8760, 24, 10
RATINGS = {"A": 60, "B": 100, "C": 160}
STOPS = ("STOP", "STOP/maint")
random.seed(1)


def clock(hour):
    return f"{datetime(2027, 1, 1) + timedelta(hours=hour):%Y-%m-%d %H:%M}"


loads = [random.randint(30, 230) for _ in range(HOURS)]
# The jobs are far enough apart that each machine can run in every hour outside its own.
jobs = {
    name: [range(start, start + 8) for start in range(100 + 4 * number, HOURS, 500)]
    for number, name in enumerate(RATINGS)
}
generators = [
    {
        "name": name,
        "rating_kw": rating,
        "litres_per_hour": [rating * share / 100 for share in (4, 9, 15, 21, 28)],
        "heat_kw": [rating * share / 10 for share in (1, 3, 5, 7, 10)],
        "start_litres": 3,
        "min_run_hours": MINIMUM,
        "maintenance": [{"from": clock(job.start), "until": clock(job.stop)} for job in jobs[name]],
    }
    for name, rating in RATINGS.items()
]
station = {"reserve_kw": RESERVE, "boiler_litres_per_kwh": 0.1, "generators": generators}
with open("station.json", "w") as file:
    json.dump(station, file)
with open("forecast.csv", "w") as file:
    file.write("time,load_kw,heat_kw\n")
    file.writelines(f"{clock(hour)},{load},90\n" for hour, load in enumerate(loads))

command = [os.environ["PROGRAM"], "station.json", "forecast.csv"]
result = subprocess.run(command, capture_output=True, text=True, timeout=120)
assert result.returncode == 1, result.stderr
hourly, totals, _, shortfalls = result.stdout.split("\n\n")
rows = [line.split() for line in hourly.splitlines()[1:]]
assert [" ".join(row[:2]) for row in rows] == [clock(hour) for hour in range(HOURS)]

running, available = [0] * HOURS, [0] * HOURS
for column, (name, rating) in enumerate(RATINGS.items(), start=3):
    is_on = [row[column] in ("START", "run") for row in rows]
    serviced = {hour for job in jobs[name] for hour in job}
    for hour in range(HOURS):
        assert not (is_on[hour] and hour in serviced), (name, hour)
        word, was_on = rows[hour][column], hour > 0 and is_on[hour - 1]
        assert ("maint" in word) == (hour in serviced), (name, hour)
        assert is_on[hour] == (word == "START" or (was_on and word not in STOPS)), (name, hour)
        running[hour] += rating * is_on[hour]
        available[hour] += rating * (hour not in serviced)

    # The last stretch may go on past the forecast.
    stretches = [(on, len(list(hours))) for on, hours in groupby(is_on)][:-1]
    assert all(length >= MINIMUM for on, length in stretches if on), name

expected = []
for hour, load in enumerate(loads):
    missing = load + RESERVE - running[hour]
    assert rows[hour][6] == (f"{missing}.0" if missing > 0 else "-"), hour
    if missing > 0:
        assert running[hour] == available[hour], hour
        expected.append(f"{clock(hour)}  {missing}.0 kW short")
assert [line.split(",")[0] for line in shortfalls.splitlines()[1:]] == expected

total = Decimal(totals.splitlines()[1].split()[-1])
assert total == sum(Decimal(row[7]) + Decimal(row[8]) for row in rows)

ESSENTIAL, TRIPS = 120, {"A": 66, "B": 100, "C": 90}
for generator in generators:
    generator["trip_kw"] = TRIPS[generator["name"]]
with open("station.json", "w") as file:
    json.dump({**station, "essential_kw": ESSENTIAL}, file)

result = subprocess.run(command, capture_output=True, text=True, timeout=120)
assert result.returncode == 1, result.stderr
hourly, totals, _, covered_shortfalls, trips = result.stdout.split("\n\n")
assert covered_shortfalls.splitlines() == shortfalls.splitlines()

losses = []
for hour, line in enumerate(hourly.splitlines()[1:]):
    row, essential = line.split(), min(ESSENTIAL, loads[hour])
    on = [name for name, word in zip(RATINGS, row[3:6]) if word in ("START", "run")]
    worst = max(on, key=TRIPS.get)
    lost = max(essential - sum(TRIPS[name] for name in on if name != worst), 0)
    assert row[7:9] == [f"{essential}.0", f"{lost}.0" if lost else "-"], hour
    if lost:
        assert on == [name for name in RATINGS if not any(hour in job for job in jobs[name])], hour
    losses.append((lost, worst))

cost = Decimal(totals.splitlines()[1].split()[-1]) - total
expected = [
    f"Trip cover costs {cost} L.",
    f"AT RISK in {sum(lost > 0 for lost, _ in losses):,} hours, "
    "even with every machine running that may:",
]
for (lost, worst), stretch in groupby(range(HOURS), key=losses.__getitem__):
    hours = list(stretch)
    length = "1 hour" if len(hours) == 1 else f"{len(hours)} hours"
    if lost:
        expected.append(f"{clock(hours[0])} for {length}  {lost}.0 kW lost if {worst} trips")
assert trips.splitlines() == expected

sheet = subprocess.run([*command, "--switches"], capture_output=True, text=True, timeout=120)
assert sheet.returncode == 1, sheet.stderr
assert sheet.stderr == "\n" + covered_shortfalls + "\n\n" + trips.split("\n", 1)[1]

expected = [f"Switching for 8,760 hours from {clock(0)}", "Already running: -", ""]
for hour, line in enumerate(hourly.splitlines()[1:]):
    words = list(zip(line.split()[3:6], RATINGS))
    expected += [f"{clock(hour)}  {word} {name}" for word, name in words if word == "START"]
    expected += [f"{clock(hour)}  {word} {name}" for word, name in words if word in STOPS]
assert sheet.stdout.splitlines() == expected
