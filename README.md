# Which Generators Run Tonight

This command tells an Antarctic station's technician when to start and stop its three generators.
It searches a forecast for the valid schedule that burns least, counting running fuel, starting fuel
and the boiler that makes up for missing waste heat. It prints that schedule by the hour, beside the
one that the station's old C module would run by its load thresholds, and both fuel totals.

The C module still computes each hour's running fuel and waste heat, in a sandbox. **The one in
legacy/ is a stand-in,** since the station's own isn't to be had. Its thresholds and its way of
sharing load are guesses, so the "Old module" total isn't the station's.

## Making a schedule

You give the command two files. The first describes the station, as example/station.json does:

```json
{
  "reserve_kw": 10,
  "boiler_litres_per_kwh": 0.115,
  "generators": [
    {
      "name": "Adelie",
      "rating_kw": 60,
      "litres_per_hour": [2.4, 5.7, 9.4, 13.3, 17.6],
      "heat_kw": [8, 20, 33, 47, 62],
      "start_litres": 1.5,
      "min_run_hours": 3
    },
    {
      "name": "Gentoo",
      "rating_kw": 100,
      "litres_per_hour": [3.9, 9.1, 15.0, 21.2, 28.1],
      "heat_kw": [13, 32, 53, 75, 99],
      "start_litres": 3,
      "min_run_hours": 4,
      "running_for_hours": 2,
      "maintenance": [{ "from": "2027-06-22 09:00", "until": "2027-06-22 15:00" }]
    },
    {
      "name": "Emperor",
      "rating_kw": 160,
      "litres_per_hour": [6.5, 14.6, 23.6, 33.2, 43.9],
      "heat_kw": [19, 47, 78, 111, 147],
      "start_litres": 6,
      "min_run_hours": 6
    }
  ]
}
```

The reserve is power to keep running above the load. Each generator has these fields:

| Field | Meaning |
|-|-|
| `name`, `rating_kw` | What it's called, and the most that it can supply. |
| `litres_per_hour`, `heat_kw` | Its fuel and its waste heat at 0, 25, 50, 75 and 100% of the rating. |
| `start_litres` | What a start costs. |
| `min_run_hours` | How long it has to run once it's started, which is at least 1. |
| `running_for_hours` | The whole hours that it has run when the forecast begins. Even 0 means running, so leave it out if the machine is stopped. |
| `maintenance` | Its jobs, if it has any. It's free again at `until`. |

The second file is the forecast of load and heat, with a row for each hour, in order. Times are
whole hours of station time, with no clock changes. Extra columns, such as notes, are ignored. This
is example/morning.csv:

```csv
time,load_kw,heat_kw
2027-06-22 05:00,45,74
2027-06-22 06:00,63,73
2027-06-22 07:00,91,72
2027-06-22 08:00,82,71
2027-06-22 09:00,81,70
2027-06-22 10:00,86,68
2027-06-22 11:00,98,66
2027-06-22 12:00,106,65
```

Build the command, which needs a C compiler, and run it. If you move the program, keep the folder
main.foreign beside it.

    stet build
    tmp/main example/station.json example/morning.csv

```
Hour              Load kW  Adelie  Gentoo  Emperor  Short kW  Engines L  Boiler L  Old module
2027-06-22 05:00     45.0  -       run     -               -      13.82      2.90  Gentoo
2027-06-22 06:00     63.0  -       run     -               -      18.22      0.99  Gentoo
2027-06-22 07:00     91.0  -       STOP    START           -      32.24      0.00  Adelie+Gentoo
2027-06-22 08:00     82.0  -       -       run             -      24.08      0.00  Adelie+Gentoo
2027-06-22 09:00     81.0  -       maint   run             -      23.84      0.00  Emperor
2027-06-22 10:00     86.0  -       maint   run             -      25.04      0.00  Emperor
2027-06-22 11:00     98.0  -       maint   run             -      27.92      0.00  Emperor
2027-06-22 12:00    106.0  -       maint   run             -      29.84      0.00  Emperor

Fuel in litres  Running  Starting  Boiler   Total
This schedule    189.00      6.00    3.89  198.89
Old module       190.77      7.50    3.89  202.16

This schedule burns 3.27 L less. The old one isn't valid: at 2027-06-22 09:00 it stops Adelie before its minimum time.

The load and the reserve are covered in every hour.
```

Start a machine at the beginning of an hour that says `START`, and stop it at one that says `STOP`.
In an hour of its maintenance it shows `maint`, or `STOP/maint` if it was running until then and so
has to be stopped. "Engines L" includes starting fuel. If the machines can't cover some hour's load
and reserve, the report lists those hours, and how much load must be shed. For a run of three days,
try example/forecast.csv.

| Exit code | Meaning |
|-|-|
| 0 | No hour is short, and no essential load is at risk. |
| 1 | Some hour is short. |
| 2 | The input was refused, or main.foreign is missing. No schedule is printed. |
| 3 | Some output, even a warning, couldn't be written. |
| 4 | No hour is short, but some essential load is at risk (see "Trip cover"). |
| 101, 102 | The program panicked, or ran out of memory. |

## The next forecast

The program remembers nothing between runs, and takes the station file to be true of the forecast's
first hour, whatever its date. So before each run:

1. Replace the forecast's rows.
2. Set `running_for_hours` for each machine that will be running as the new forecast begins, and
   remove it from the others. At 13:00 in the example, Emperor has run 6 hours and Gentoo is off.
3. Add any new maintenance, and delete the jobs that are finished.

Then read any warnings, which follow the schedule on standard error and don't change it. There are
two kinds.

    Warning: Gentoo's maintenance from 2026-06-22 09:00 until 2026-06-22 15:00 is already over.

This names each job that ends at or before the start of the forecast, in case its date was mistyped.
**Other wrong dates aren't noticed,** such as next year's for this year's.

    Warning: Emperor is left stopped, and can't start before its maintenance at 2027-06-22 12:00. Plan past that hour.

This names each machine that's stopped in the last hour and free in the next, if a start then
wouldn't leave room for its minimum time. The schedule knows nothing of later load, so if you'll
need that machine, plan with a longer forecast.

## Trip cover

The schedule can also keep essential load alive, such as the boiler's pumps and the surgery, if any
one running generator trips. Three optional figures say how:

- The station's `essential_kw` is what must stay on. It's 0 if it's left out.
- A figure in the forecast's `essential_kw` column, even 0, replaces it for that hour, and an empty
  cell keeps it. The *essential load* is never more than the hour's load, and has no reserve.
- A generator's `trip_kw` is what it can hold when another trips. It's the rating if it's left out.

The *worst trip* is that of the running machine with the greatest `trip_kw`, and what the other
running machines then can't hold is *at risk*. In this example, 35 kW is essential and Adelie can
hold 66. An operation needs 80 kW from 09:00 to 11:00, while Gentoo is in maintenance.

    tmp/main example/trip_station.json example/trip_forecast.csv

```
Hour              Load kW  Adelie  Gentoo      Emperor  Short kW  Essential kW  At risk kW  Engines L  Boiler L  Old module
2027-06-22 07:00     85.0  -       run         -               -             -           -      23.96      0.00  Gentoo
2027-06-22 08:00     82.0  START   run         -               -          35.0           -      26.41      0.00  Gentoo
2027-06-22 09:00     81.0  run     STOP/maint  START           -          80.0        14.0      32.30      0.00  Emperor
2027-06-22 10:00     86.0  run     maint       run             -          80.0        14.0      27.46      0.00  Emperor
2027-06-22 11:00     98.0  run     maint       run             -          35.0           -      30.23      0.00  Emperor
2027-06-22 12:00    106.0  STOP    maint       run             -             -           -      29.84      0.00  Emperor

Fuel in litres  Running  Starting  Boiler   Total
This schedule    162.70      7.50    0.00  170.20
Old module       153.73      6.00    0.00  159.73

This schedule burns 10.47 L more. The old one isn't valid: at 2027-06-22 08:00 it leaves more essential load at risk than it has to.

The load and the reserve are covered in every hour.

Trip cover costs 10.47 L.
AT RISK in 2 hours, even with every machine running that may:
2027-06-22 09:00 for 2 hours  14.0 kW lost if Emperor trips
```

## The switching sheet

With `--switches`, before or after the files, the command prints the same schedule as a short sheet
to pin beside the switchboard. Within an hour the starts come first, so that no machine is taken off
before its relief is on.

    tmp/main --switches example/trip_station.json example/trip_forecast.csv

```
Switching for 6 hours from 2027-06-22 07:00
Already running: Gentoo

2027-06-22 08:00  START Adelie
2027-06-22 09:00  START Emperor
2027-06-22 09:00  STOP/maint Gentoo
2027-06-22 12:00  STOP Adelie
```

**The sheet doesn't show a shortfall, or load at risk.** The report's lists of those follow on
standard error. To have them on the same page, end the command with `> sheet.txt 2>&1`. This example
has one list:

```
AT RISK in 2 hours, even with every machine running that may:
2027-06-22 09:00 for 2 hours  14.0 kW lost if Emperor trips
```

## Limits

- A forecast can lose its end unnoticed. That happens if it's cut inside its last number, so that
  110 kW reads as 11, or just before an `essential_kw` figure, or if it has ditto marks (`"`) in its
  last two rows.
- A heading such as `Essential kW` is refused, but one such as `esential_kw` or `#essential_kw`, or
  an empty one, is ignored with its figures. The station's figure then holds, and the report can say
  that the essential load survives when yours wouldn't.
- Between two sets of machines with equal ratings, the stand-in chooses by the station file's order,
  so the printed saving depends on that order.
- A running machine named `-` reads as none on the sheet.
- A forecast may be any length, but the search is slowest when all three minimum times are about
  half of it. Then a week takes 0.4 s and 35 MB, and two weeks take 5 s and 450 MB. Longer forecasts
  can run out of memory: a year takes 2 s with minimum times of 24 hours, but a month takes 30 s and
  2.2 GB with 168. An essential load can double the time.

NOTES.md has the finer rules.

## What's proved

A schedule is *valid* if no machine runs during its maintenance, stops before its minimum time or
starts too near its maintenance to fit that time in, and if each hour has as little shortfall and as
little load at risk as those rules allow. The following is proved of the figures as they were read
from the two files, whenever the command finishes.

- **The schedule** is valid, and no valid one burns less within the forecast's hours. Trip cover
  never changes an hour's shortfall.
- **The old schedule** is the C module's own answers. It's judged invalid exactly when it is, and
  the fault that's found is a real one, in the first hour that has any. If it's valid, it's replaced
  only by one that burns less.
- **Both totals** are the same sum of the C module's running fuel, each machine's starting fuel and
  the boiler's fuel for the missing heat. Trip cover's cost is the chosen schedule's fuel less the
  least that one could burn with no essential load, and is never negative.
- **The report** has a row for each hour, with the right time, load, shortfall, fuel and word for
  each machine. A word has `maint` in it in the hours of that machine's maintenance, and in no
  other. Trip cover's two columns and its section are there exactly if some load is essential.
- **The lists** have each hour that's short or at risk once, in order, with its amount, and no other
  hour. Whichever machine trips, the others hold the essential load, or that hour is listed with at
  least what's lost. The report says that all is covered, or survives, only if that's so.
- **The sheet** has the report's starts and stops and no others, in time order, with no stop before
  a start of the same hour. Obeying either the sheet or the report runs exactly the chosen schedule.
- **The warnings** are given exactly as described above. If no machine is left stopped, and you obey
  the schedule and plan on from the hour after its last, no hour is shorter or has more at risk than
  with one longer forecast. That takes the station file to change only in `running_for_hours`.
- **A refusal,** once the files are read, comes exactly if a running machine has maintenance inside
  what's left of its minimum time, since no schedule could keep both rules.
- **The exit codes** 0 to 4 mean what the table says, leaving out `--help`, a wrong command line and
  a missing main.foreign. 0, 1 and 4 also mean that the schedule, any lists and any warnings were
  written.

The exact statements are in src/validity.stet, src/station_rules.stet, src/supply.stet,
src/replanning.stet, src/main.stet and the four files src/*_wording.stet.

## What's only tested

- Reading the two files is only tested, and so are the forecast's headings, the command line and the
  error messages.
- The C code and its glue are only tested, and the proofs take its figures as they come. So both
  totals, and which schedule burns least, rest on the stand-in's guess at how machines share a load.
- The layout of the columns, their headings other than the machines' names, the "Old module" column
  and the sentence that compares the two schedules are only tested.
- It's only tested that the command finishes without a panic, and its time and memory are measured.

Every run checks that the rows are consecutive hours, that the figures are in range, and that the C
module answers with a real set of machines, or amounts that aren't negative.

The tests compare the report, the sheet, the warnings and the exit code with a separate model,
src/model.tests, on forecasts of up to a week. A second model, src/small_model.tests, judges every
schedule of four hours, and test/long_forecast.py checks the rules against a year's schedule. To run
the proofs and the tests, use `stet prove` and `stet test --scripts`.
