# Which Generators Run Tonight

Schedules the starts and stops of a station's three generators across a forecast. It finds the
valid schedule that burns least, counting running fuel, starting fuel and the boiler that makes up
for missing waste heat. It prints that schedule by the hour, beside the one that the old C module's
load thresholds would run, and both fuel totals.

The old module still computes each hour's running fuel and waste heat, in a sandbox. **The one in
legacy/ is a stand-in,** since the station's own isn't to be had. It's written from SPEC.md's
description, so its thresholds and its way of sharing load are guesses, and the "Old module" total
isn't the station's.

## Running it

Building needs a C compiler. Keep the folder main.foreign beside the program.

    stet build
    tmp/main example/station.json example/forecast.csv

```
Hour              Load kW  Adelie  Gentoo  Emperor  Short kW  Engines L  Boiler L  Old module
2027-06-21 18:00    110.0  START   run     -               -      33.48      0.00  Adelie+Gentoo
2027-06-21 19:00     89.0  run     run     -               -      26.68      0.00  Adelie+Gentoo
2027-06-21 20:00     73.0  run     run     -               -      22.72      0.00  Gentoo
2027-06-21 21:00     63.0  STOP    run     -               -      18.22      0.18  Gentoo
...

Fuel in litres  Running  Starting  Boiler    Total
This schedule   1708.45     22.50   82.04  1812.99
Old module      1724.31     33.00   74.65  1831.96

This schedule burns 18.97 L less. The old one isn't valid: at 2027-06-21 20:00 it stops Adelie before its minimum time.

The load and the reserve are covered in every hour.
```

A START or a STOP is at the beginning of its hour. In an hour of its maintenance, a machine shows
`STOP/maint` if it ran in the hour before, and so has to be stopped, and `maint` if it didn't. In
the first row it shows `STOP/maint` if it's running when the forecast begins, even if the job began
earlier. A plain STOP is always outside that machine's maintenance. "Engines L" includes starting
fuel.

The exit code is 0 if every hour is covered, 1 if the schedule has a shortfall, 2 for bad input or a
missing main.foreign, and 3 if output was lost. A panic gives 101, and running out of memory 102.

The **forecast** is CSV with a row for each hour, in order, and the columns `time`, `load_kw` and
`heat_kw`. Its last line needs no line break. So a file that was cut short inside its last number
can't be told from a whole one, and 110 kW may be read as 11.

The **station** is JSON, with `reserve_kw`, `boiler_litres_per_kwh` and three `generators`:

| Field | Meaning |
|-|-|
| `name`, `rating_kw` | What it's called, and the most that it can supply |
| `litres_per_hour`, `heat_kw` | Its fuel and its waste heat at 0, 25, 50, 75 and 100% of the rating |
| `start_litres` | What a start costs |
| `min_run_hours` | How long it has to run once it's started, at least 1 |
| `running_for_hours` | The whole hours that it has run when the forecast begins. Leave it out if it's stopped |
| `maintenance` | Optional. A list of `from` and `until` times. It's free again at `until` |

The search is exact, and puts no limit on the forecast's length, though real ones are two weeks at
most. It's slowest when all three minimum times are about half that length. Then a week takes 0.4 s
and 35 MB, and two weeks take 5 s and 450 MB. A longer forecast needs shorter minimum times, or it
can run out of memory: a year takes 2 s with 24 hours for each machine, but a month takes 30 s and
2.2 GB with 168.

## What's proved

A schedule is *valid* if no machine runs during its maintenance, stops before its minimum time or
starts too near maintenance to finish it, and each hour's load and reserve are covered as fully as
any such schedule could cover them. src/validity.stet says that exactly, src/station_rules.stet ties
it to the station's figures and clock times, and src/wording.stet says what has to be printed.

These hold for every station and forecast that have been read, if the command finishes.

**The schedule**
- The chosen schedule is valid, by the station's own ratings, reserve, maintenance, minimum times
  and hours already run.
- No valid schedule burns less. A start costs that machine's own starting fuel. Running fuel is what
  the C module answered for that station, those machines and that hour's load. The boiler burns what
  that hour's missing heat takes, to the nearest 0.01 L.
- The old schedule is the C module's answers, when it's told each hour's load, the machines that ran
  in the hour before and those in maintenance.
- The old schedule is judged invalid exactly when it is, and the fault that's found is a real one,
  in the first hour that has any. A valid one is replaced only by one that burns less.
- The station is refused exactly when a running machine has maintenance inside what's left of its
  minimum time. No schedule could then keep both rules until that time is up.

**The report**
- It has a row for each hour, in order, with the right time, load, shortfall and fuel, and each
  machine's word in the column that has its name.
- Starting a machine at each START, and stopping it at each STOP or `STOP/maint`, runs exactly the
  chosen schedule, whose fuel is printed. `run` means that a machine stays on.
- A machine's word has `maint` in it in every hour of its maintenance, and in no other. That word is
  `STOP/maint` if it was running until then, and `maint` if it wasn't.
- Both totals are the same sum of running, starting and boiler fuel, and each part is right.
- Each hour that's short is listed once, in order, with its amount and the load to shed, and no
  other hour is. It says that every hour is covered only if that's so.
- The exit code is 0 only if the report was written and every hour is covered, and 1 only if it was
  written and some hour is short. It's 3 only if writing failed. It's 2 only if a file couldn't be
  read or parsed, or the station was refused as above, and then no schedule is printed. This leaves
  out `--help`, a wrong command line and a missing main.foreign.

## Where the proofs stop

These are only tested:
- Reading and parsing the two files, the command line, and the error messages.
- The C code and its glue. The proofs take its figures for fuel and heat as they come.
- Laying the cells out in columns, which a library does, and the headings other than the machines'.
- The hourly table's "Old module" column, and the sentence that compares the two schedules.
- That the command finishes without a panic, and its time and memory.

These are checked on every run: the forecast's rows are consecutive hours, the input's figures are
in range, and each answer of the C module is a real set of machines, or amounts that aren't
negative.

The tests compare the command's report and exit code with a separate model, src/model.tests, which
has its own old switching and reads curves that bend. It tries every schedule of six hours, and
searches forward for forecasts of up to a week. Another model checks which of all the schedules of
four hours are valid, and a script checks the rules against the printed schedule for a year.
