# Which Generators Run Tonight

Schedules the starts and stops of a station's three generators across a forecast. It finds the
valid schedule that burns least, counting running fuel, starting fuel and the boiler that makes up
for missing waste heat. It prints that schedule by the hour, beside the one that the old C module's
load thresholds would run, and both fuel totals. If you say what load is essential, the schedule
also keeps that alive when a generator trips, and you see what that costs.

The old module still computes each hour's running fuel and waste heat, in a sandbox. **The one in
legacy/ is a stand-in,** since the station's own isn't to be had. It's written from SPEC.md's
description, so its thresholds and its way of sharing load are guesses, and the "Old module" total
isn't the station's.

## Running it

Building needs a C compiler. Keep the folder main.foreign beside the program.

    stet build
    tmp/main example/station.json example/forecast.csv

```
Hour              Load kW  Adelie  Gentoo  Emperor  Short kW  Engines L  Boiler L  Old module
2027-06-21 18:00    110.0  START   run     -               -      33.48      0.00  Adelie+Gentoo
2027-06-21 19:00     89.0  run     run     -               -      26.68      0.00  Adelie+Gentoo
2027-06-21 20:00     73.0  run     run     -               -      22.72      0.00  Gentoo
2027-06-21 21:00     63.0  STOP    run     -               -      18.22      0.18  Gentoo
...

Fuel in litres  Running  Starting  Boiler    Total
This schedule   1708.45     22.50   82.04  1812.99
Old module      1724.31     33.00   74.65  1831.96

This schedule burns 18.97 L less. The old one isn't valid: at 2027-06-21 20:00 it stops Adelie before its minimum time.

The load and the reserve are covered in every hour.
```

A START or a STOP is at the beginning of its hour. In an hour of its maintenance, a machine shows
`STOP/maint` if it ran in the hour before, and so has to be stopped, and `maint` if it didn't. In
the first row it shows `STOP/maint` if it's running when the forecast begins, even if the job began
earlier. A plain STOP is always outside that machine's maintenance. "Engines L" includes starting
fuel.

The exit code is 0 if every hour is covered, 1 if the schedule has a shortfall, 2 for bad input or a
missing main.foreign, and 3 if output was lost. It's 4, in place of 0, if some essential load is at
risk. A panic gives 101, and running out of memory 102.

The **forecast** is CSV with a row for each hour, in order, and the columns `time`, `load_kw` and
`heat_kw`, and optionally `essential_kw`. Its last line needs no line break. So a file that was cut
short inside its last number can't be told from a whole one, and 110 kW may be read as 11. A heading
that begins with `essential`, in any case and once its invisible characters are left out, but isn't
`essential_kw` is refused. Spaces and tabs at its ends don't count, and nor does a byte-order mark
that begins the file. Other extra columns are ignored, even one such as `esential_kw`, and even if
their headings are equal. Repeating one of the four that are read is refused. A refusal shows a
control character in a heading by an escape, such as `\x0a`, and any other character outside ASCII
by its code, such as `<U+FEFF>`.

The **station** is JSON, with `reserve_kw`, `boiler_litres_per_kwh`, optionally `essential_kw`, and
three `generators`:

| Field | Meaning |
|-|-|
| `name`, `rating_kw` | What it's called, and the most that it can supply |
| `trip_kw` | Optional. What it can hold when another machine trips. It's the rating if left out |
| `litres_per_hour`, `heat_kw` | Its fuel and its waste heat at 0, 25, 50, 75 and 100% of the rating |
| `start_litres` | What a start costs |
| `min_run_hours` | How long it has to run once it's started, at least 1 |
| `running_for_hours` | The whole hours that it has run when the forecast begins. Leave it out if it's stopped |
| `maintenance` | Optional. A list of `from` and `until` times. It's free again at `until` |

The search is exact, and puts no limit on the forecast's length, though real ones are two weeks at
most. It's slowest when all three minimum times are about half that length. Then a week takes 0.4 s
and 35 MB, and two weeks take 5 s and 450 MB. A longer forecast needs shorter minimum times, or it
can run out of memory: a year takes 2 s with 24 hours for each machine, but a month takes 30 s and
2.2 GB with 168. With an essential load the search runs twice, to price the cover. That takes up to
twice as long, in about the same memory.

## Trip cover

Give the station an `essential_kw` for what must stay on, such as the boiler's pumps, the radio and
the surgery. It's 0 if left out. For a flight or an operation, put a figure in the forecast's
`essential_kw` column. Any figure there, even 0, replaces the station's for that hour, and an empty
cell keeps the station's. An hour's *essential load* is that figure, or the hour's load if that's
less. No reserve is added.

A generator's `trip_kw` is above 0, may be above or below its rating, and affects nothing but trips.
An hour's *worst trip* is the running machine with the greatest `trip_kw`, or the first of equals in
the station file. What's *at risk* is the essential load less the other running machines' `trip_kw`,
and never below 0. Stopped machines count for nothing. The schedule has as little at risk in each
hour as maintenance and minimum times allow, even if it can only protect a part. The old module
knows nothing of this, so its schedule is invalid if it leaves more at risk.

This station has 35 kW of essential load, and Adelie can hold 66. The forecast raises that to 80 kW
for an operation from 09:00 to 11:00, while Gentoo is in maintenance, and has 0 in its first and
last hours.

    tmp/main example/trip_station.json example/trip_forecast.csv

```
Hour              Load kW  Adelie  Gentoo      Emperor  Short kW  Essential kW  At risk kW  Engines L  Boiler L  Old module
2027-06-22 07:00     85.0  -       run         -               -             -           -      23.96      0.00  Gentoo
2027-06-22 08:00     82.0  START   run         -               -          35.0           -      26.41      0.00  Gentoo
2027-06-22 09:00     81.0  run     STOP/maint  START           -          80.0        14.0      32.30      0.00  Emperor
2027-06-22 10:00     86.0  run     maint       run             -          80.0        14.0      27.46      0.00  Emperor
2027-06-22 11:00     98.0  run     maint       run             -          35.0           -      30.23      0.00  Emperor
2027-06-22 12:00    106.0  STOP    maint       run             -             -           -      29.84      0.00  Emperor

Fuel in litres  Running  Starting  Boiler   Total
This schedule    162.70      7.50    0.00  170.20
Old module       153.73      6.00    0.00  159.73

This schedule burns 10.47 L more. The old one isn't valid: at 2027-06-22 08:00 it leaves more essential load at risk than it has to.

The load and the reserve are covered in every hour.

Trip cover costs 10.47 L.
AT RISK in 2 hours, even with every machine running that may:
2027-06-22 09:00 for 2 hours  14.0 kW lost if Emperor trips
```

The cost is this schedule's total less the total that you'd get with no essential load, and may be
0.00. Consecutive hours share a line if they have the same amount at risk and the same worst trip.
If no machine can run, the line ends `lost with no machine running`. If nothing is at risk, the list
is replaced by `The essential load survives a trip in every hour.`

The exit code here is 4. A shortfall still gives 1, with both lists printed. If no hour has an
essential load above 0, the two columns and the last section are left out.

## The switching sheet

With `--switches`, before or after the files, it prints a short sheet to pin beside the switchboard,
in place of the report. The schedule, the refusals and the exit codes are the same.

    tmp/main --switches example/trip_station.json example/trip_forecast.csv

```
Switching for 6 hours from 2027-06-22 07:00
Already running: Gentoo

2027-06-22 08:00  START Adelie
2027-06-22 09:00  START Emperor
2027-06-22 09:00  STOP/maint Gentoo
2027-06-22 12:00  STOP Adelie
```

The second line names the machines that are running when the forecast begins, joined by `+`, or has
`-` for none. Then there's a line for each START, STOP and `STOP/maint` that the report would have,
in time order, or else `No starts or stops.` Within an hour the starts come first, so that no
machine is taken off before its relief is on. The starts are in the station file's order, and so are
the stops.

**The sheet doesn't show a shortfall, or load at risk.** If there's either, the report's list of it
follows on standard error, so you see it even when the sheet goes to a file or a printer. To have it
on the same page, end the command with `> sheet.txt 2>&1`. Here it's:

```
AT RISK in 2 hours, even with every machine running that may:
2027-06-22 09:00 for 2 hours  14.0 kW lost if Emperor trips
```

## Warnings

Warnings go to standard error, a line each, after everything else, with or without `--switches`.
They change neither the schedule nor the exit code, except that failing to write one gives 3. A
refused run has none. Past jobs come first, and each kind is in the station file's order.

    Warning: Gentoo's maintenance from 2026-06-22 09:00 until 2026-06-22 15:00 is already over.

This is given for each job whose `until` is at or before the forecast's first hour, in case its date
was mistyped. Deleting finished jobs from the station file quiets it. **Other wrong dates aren't
noticed,** such as next year's for this year's.

    Warning: Emperor is left stopped, and can't start before its maintenance at 2027-06-22 12:00. Plan past that hour.

This is given for each machine that isn't running in the last hour, and isn't in maintenance in the
hour after it, if a start in that next hour wouldn't leave room for its minimum time. The schedule
knows nothing of the load after the forecast, so if you'll need that machine before its maintenance,
plan with a longer one.

## What's proved

A schedule is *valid* if:
- No machine runs during its maintenance, or stops before its minimum time. None starts so near its
  maintenance that its minimum time wouldn't fit.
- Each hour's load and reserve are covered as fully as maintenance and minimum times allow.
- Each hour has as little essential load at risk as maintenance and minimum times allow.

What follows is proved of the figures as they were read from the two files, whenever the command
finishes. The next section says what that leaves out. The exact statements are in src/validity.stet,
src/station_rules.stet and src/wording.stet.

**The schedule**
- The chosen schedule is valid, by the station's own ratings, reserve, maintenance, minimum times,
  hours already run and `trip_kw`, and each hour's essential load.
- Trip cover never changes an hour's shortfall.
- No valid schedule burns less within the forecast's hours. What a run burns after them isn't
  counted.
- A start costs that machine's own starting fuel. Running fuel and waste heat are the C module's
  figures for those machines at that hour's load. The boiler burns what that hour's missing heat
  takes, to the nearest 0.01 L.
- The old schedule is the C module's answers, when it's told each hour's load, the machines that ran
  in the hour before and those in maintenance.
- The old schedule is judged invalid exactly when it is. The fault that's found is a real one, in
  the first hour that has any, and is load at risk only if that hour has no other fault.
- A valid old schedule is replaced only by one that burns less.
- The station is refused if a running machine has maintenance inside what's left of its minimum
  time, since no schedule could keep both rules. Once the files are read, nothing else is refused.

**The report**
- It has a row for each hour, in order, with the right time, load, shortfall and fuel, and each
  machine's word in the column that has its name.
- If any hour has an essential load, the rows also give that load and what's at risk, and the report
  ends with the section on trip cover. Otherwise those are left out.
- Starting a machine at each START, and stopping it at each STOP or `STOP/maint`, runs exactly the
  chosen schedule, whose fuel is printed. `run` means that a machine stays on.
- A machine's word has `maint` in it in every hour of its maintenance, and in no other. That word is
  `STOP/maint` if it was running until then, and `maint` if it wasn't.
- Both totals are the same sum of running, starting and boiler fuel, and each part is right.
- Each hour that's short is listed once, in order, with its amount and the load to shed, and no
  other hour is. It says that every hour is covered only if that's so.
- If any one machine trips, the `trip_kw` of the others that are running covers the essential load,
  or that hour is listed with at least the amount that's lost. The report says that the load
  survives only if it does in every hour.
- Each hour that's at risk is in one line, in order, with its amount and its worst trip, and no
  other hour is. Consecutive hours share a line exactly when both are the same, and the heading
  counts the hours. Every machine that may run is running in them.
- Trip cover's cost is the chosen schedule's fuel, less the least that a schedule could burn if no
  load were essential. It's never negative.

**The sheet**
- It has a line for each START, STOP and `STOP/maint` that the report would have, once, with the
  same time, word and name, and no other. They're in the order that's given above.
- Doing what it says runs exactly the chosen schedule, which is the one that the report would print.
- No stop comes before a start of the same hour.
- Its first two lines have the forecast's length and first hour, and the machines already running.
- If an hour is short or at risk, the report's list of those hours goes to standard error.

**The warnings**
- Each job that's over when the forecast begins gets its line, and no other job does.
- A machine gets the line for being left stopped exactly as said above, and the time is its next
  hour of maintenance.
- They're in the order that's given above, after the schedule and any lists. A run that's refused,
  or can't write its schedule, has none.
- If no machine is left stopped, and you obey the schedule and plan on from the hour after its last,
  no hour is shorter or has more at risk than it would with one longer forecast. That takes the
  station file to be the same, apart from bringing `running_for_hours` up to date.

**The exit code**
- 0 means that the report or the sheet was written, no hour is short and nothing is at risk.
- 1 means that it was written, and some hour is short.
- 4 means that it was written, no hour is short and some hour is at risk.
- 0, 1 and 4 also mean that any warnings were written to standard error. With `--switches`, 1 and 4
  mean that the lists were too.
- 3 means that writing failed.
- 2 means that a file couldn't be read or parsed, or the station was refused as above. No schedule
  is printed.

These meanings leave out `--help`, a wrong command line and a missing main.foreign.

## Where the proofs stop

These are only tested:
- Reading and parsing the two files, refusing a misspelled or repeated heading, the command line,
  and the error messages. If the `essential_kw` column is taken for an extra one and ignored, the
  report can say that the essential load survives when your figures for it wouldn't. Each of
  Unicode's control, format, space and ignorable characters is tried at each place in that heading,
  apart from an ordinary space between its letters.
- The C code and its glue. The proofs take its figures for fuel and heat as they come. It's a
  stand-in, so both totals, and which schedule burns least, rest on its guess at how machines share
  a load.
- Laying the cells out in columns, which a library does, and the headings other than the machines'.
- The hourly table's "Old module" column, and the sentence that compares the two schedules and names
  the old one's fault.
- That the command finishes without a panic, and its time and memory.

These are checked on every run: the forecast's rows are consecutive hours, the input's figures are
in range, and each answer of the C module is a real set of machines, or amounts that aren't
negative.

The tests compare the command's report and exit code with a separate model, src/model.tests, which
has its own old switching and reads curves that bend. It tries every schedule of six hours, and
searches forward for forecasts of up to a week. Another model checks which of all the schedules of
four hours are valid, and a script checks the rules against the printed schedule for a year. Each of
those runs with and without an essential load. The sheet is compared with the report's rows for each
of the first model's cases, and for the year with an essential load. That model gives the warnings
too, and its stations are also planned in two parts, cut at every hour, and compared with one plan.
