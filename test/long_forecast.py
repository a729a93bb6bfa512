#!/usr/bin/env python3
"""Runs the built program on a year's forecast with day-long minimum times, and checks the rules
against what it prints. Then it does so again with an essential load, and checks the sheet too."""
import json
import os
import random
import subprocess
from dataclasses import dataclass
from datetime import datetime, timedelta
from decimal import Decimal
from itertools import groupby

HOURS, MINIMUM, RESERVE = 8760, 24, 10
RATINGS = {"A": 60, "B": 100, "C": 160}
ESSENTIAL, TRIPS = 120, {"A": 66, "B": 100, "C": 90}
ON, STOPS = ("START", "run"), ("STOP", "STOP/maint")

random.seed(1)
LOADS = [random.randint(30, 230) for _ in range(HOURS)]
# The jobs are far enough apart that each machine can run in every hour outside its own.
JOBS = {
    name: [range(start, start + 8) for start in range(100 + 4 * number, HOURS, 500)]
    for number, name in enumerate(RATINGS)
}


def clock(hour):
    return f"{datetime(2027, 1, 1) + timedelta(hours=hour):%Y-%m-%d %H:%M}"


def available_in(hour):
    return [name for name in RATINGS if not any(hour in job for job in JOBS[name])]


def write_files(has_essential_load):
    generators = [
        {
            "name": name,
            "rating_kw": rating,
            "litres_per_hour": [rating * share / 100 for share in (4, 9, 15, 21, 28)],
            "heat_kw": [rating * share / 10 for share in (1, 3, 5, 7, 10)],
            "start_litres": 3,
            "min_run_hours": MINIMUM,
            "maintenance": [
                {"from": clock(job.start), "until": clock(job.stop)} for job in JOBS[name]
            ],
        }
        for name, rating in RATINGS.items()
    ]
    station = {"reserve_kw": RESERVE, "boiler_litres_per_kwh": 0.1, "generators": generators}
    if has_essential_load:
        station["essential_kw"] = ESSENTIAL
        for generator in generators:
            generator["trip_kw"] = TRIPS[generator["name"]]

    with open("station.json", "w") as file:
        json.dump(station, file)
    with open("forecast.csv", "w") as file:
        file.write("time,load_kw,heat_kw\n")
        file.writelines(f"{clock(hour)},{load},90\n" for hour, load in enumerate(LOADS))


def run_program(*options):
    command = [os.environ["PROGRAM"], "station.json", "forecast.csv", *options]
    result = subprocess.run(command, capture_output=True, text=True, timeout=120)
    assert result.returncode == 1, result.stderr  # Some hours of this year are short.
    return result


@dataclass
class Row:
    time: str
    words: dict  # Each machine's word, by its name.
    short: str
    later_cells: list  # These depend on whether there's an essential load.

    def running(self):
        return [name for name, word in self.words.items() if word in ON]


@dataclass
class Report:
    rows: list
    total: Decimal
    shortfalls: str
    trip_cover: str


def read_row(line):
    cells = line.split()
    return Row(" ".join(cells[:2]), dict(zip(RATINGS, cells[3:6])), cells[6], cells[7:])


def run_report(has_essential_load):
    write_files(has_essential_load)
    hourly, totals, _, shortfalls, *trip_cover = run_program().stdout.split("\n\n")
    assert len(trip_cover) == (1 if has_essential_load else 0)

    rows = [read_row(line) for line in hourly.splitlines()[1:]]
    assert [row.time for row in rows] == [clock(hour) for hour in range(HOURS)]
    total = Decimal(totals.splitlines()[1].split()[-1])
    return Report(rows, total, shortfalls, "".join(trip_cover))


def check_machine(report, name):
    words = [row.words[name] for row in report.rows]
    is_on = [word in ON for word in words]
    for hour, word in enumerate(words):
        is_serviced = name not in available_in(hour)
        was_on = hour > 0 and is_on[hour - 1]
        assert not (is_on[hour] and is_serviced), (name, hour)
        assert ("maint" in word) == is_serviced, (name, hour)
        assert is_on[hour] == (word == "START" or (was_on and word not in STOPS)), (name, hour)

    # The last stretch may go on past the forecast.
    stretches = [(on, len(list(hours))) for on, hours in groupby(is_on)][:-1]
    assert all(length >= MINIMUM for on, length in stretches if on), name


def check_shortfalls(report):
    expected = []
    for hour, row in enumerate(report.rows):
        missing = LOADS[hour] + RESERVE - sum(RATINGS[name] for name in row.running())
        assert row.short == (f"{missing}.0" if missing > 0 else "-"), hour
        if missing > 0:
            assert row.running() == available_in(hour), hour
            expected.append(f"{clock(hour)}  {missing}.0 kW short")
    assert [line.split(",")[0] for line in report.shortfalls.splitlines()[1:]] == expected


def check_total(report):
    engines_and_boiler = [cell for row in report.rows for cell in row.later_cells[:2]]
    assert report.total == sum(map(Decimal, engines_and_boiler))


def worst_loss(hour, row):
    """Returns the essential load that the worst trip would lose, and which machine that is."""
    worst = max(row.running(), key=TRIPS.get)
    held = sum(TRIPS[name] for name in row.running() if name != worst)
    return max(min(ESSENTIAL, LOADS[hour]) - held, 0), worst


def check_trip_cover(report, ignoring_trips):
    assert report.shortfalls.splitlines() == ignoring_trips.shortfalls.splitlines()

    losses = [worst_loss(hour, row) for hour, row in enumerate(report.rows)]
    for hour, (row, (lost, _)) in enumerate(zip(report.rows, losses)):
        essential = min(ESSENTIAL, LOADS[hour])
        assert row.later_cells[:2] == [f"{essential}.0", f"{lost}.0" if lost else "-"], hour
        if lost:
            assert row.running() == available_in(hour), hour

    expected = [
        f"Trip cover costs {report.total - ignoring_trips.total} L.",
        f"AT RISK in {sum(lost > 0 for lost, _ in losses):,} hours, "
        "even with every machine running that may:",
    ]
    for (lost, worst), stretch in groupby(range(HOURS), key=losses.__getitem__):
        hours = list(stretch)
        length = "1 hour" if len(hours) == 1 else f"{len(hours)} hours"
        if lost:
            expected.append(f"{clock(hours[0])} for {length}  {lost}.0 kW lost if {worst} trips")
    assert report.trip_cover.splitlines() == expected


def check_sheet(sheet, report):
    _cost, risks = report.trip_cover.split("\n", 1)
    assert sheet.stderr == f"\n{report.shortfalls}\n\n{risks}"

    expected = [f"Switching for 8,760 hours from {clock(0)}", "Already running: -", ""]
    for row in report.rows:
        words = row.words.items()
        expected += [f"{row.time}  {word} {name}" for name, word in words if word == "START"]
        expected += [f"{row.time}  {word} {name}" for name, word in words if word in STOPS]
    assert sheet.stdout.splitlines() == expected


def main():
    ignoring_trips = run_report(has_essential_load=False)
    for name in RATINGS:
        check_machine(ignoring_trips, name)
    check_shortfalls(ignoring_trips)
    check_total(ignoring_trips)

    with_trip_cover = run_report(has_essential_load=True)
    check_trip_cover(with_trip_cover, ignoring_trips)
    check_sheet(run_program("--switches"), with_trip_cover)


main()
