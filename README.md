# Which Generators Run Tonight

Schedules the starts and stops of a station's three generators across a forecast. It finds the
valid schedule that burns least, counting running fuel, starting fuel and the boiler that makes up
for missing waste heat. It prints that schedule by the hour, beside the one that the old C module's
load thresholds would run, and both fuel totals.

The old module still computes each hour's running fuel and waste heat, in a sandbox. **The one in
legacy/ is a stand-in,** since the station's own wasn't given. To use the real one, put it there and
adapt src/old_module.c.

## Running it

Building needs a C compiler. Keep the folder main.foreign beside the program.

    stet build
    tmp/main example/station.json example/forecast.csv

```
Hour              Load kW  Adelie  Gentoo  Emperor  Short kW  Engines L  Boiler L  Old module
2027-06-21 18:00    110.0  START   run     -               -      33.48      0.00  Adelie+Gentoo
2027-06-21 19:00     89.0  run     run     -               -      26.68      0.00  Adelie+Gentoo
2027-06-21 20:00     73.0  run     run     -               -      22.72      0.00  Gentoo
2027-06-21 21:00     63.0  STOP    run     -               -      18.22      0.18  Gentoo
...

Fuel in litres  Running  Starting  Boiler    Total
This schedule   1708.45     22.50   82.04  1812.99
Old module      1724.31     33.00   74.65  1831.96

This schedule burns 18.97 L less. The old one isn't valid: at 2027-06-21 20:00 it stops Adelie before its minimum time.

The load and the reserve are covered in every hour.
```

A START or a STOP is at the beginning of its hour, `maint` is maintenance, and "Engines L" includes
starting fuel. The exit code is 0 if every hour is covered, 1 if the schedule has a shortfall, 2 for
bad input and 3 if output was lost.

The **forecast** is CSV with a row for each hour, in order, and the columns `time`, `load_kw` and
`heat_kw`. The **station** is JSON, with `reserve_kw`, `boiler_litres_per_kwh` and three
`generators`:

| Field | Meaning |
|-|-|
| `name`, `rating_kw` | What it's called, and the most that it can supply |
| `litres_per_hour`, `heat_kw` | Its fuel and its waste heat at 0, 25, 50, 75 and 100% of the rating |
| `start_litres` | What a start costs |
| `min_run_hours` | How long it has to run once it's started, at least 1 |
| `running_for_hours` | The whole hours that it has run when the forecast begins. Leave it out if it's stopped |
| `maintenance` | Optional. A list of `from` and `until` times. It's free again at `until` |

Time and memory grow with the forecast's length times the product of the three minimum times. With
24 hours for each machine, a week takes 0.05 s and a year 2 s. With 168 hours for each, a week takes
11 s and 900 MB.

## What's proved

A schedule is *valid* if no machine runs during its maintenance, stops before its minimum time or
starts too near maintenance to finish it, and each hour's load and reserve are covered as fully as
any such schedule could cover them. src/validity.stet says that exactly. For every input that the
command accepts and finishes:

- The chosen schedule is valid.
- No valid schedule burns less, going by each hour's figures for running fuel and the boiler.
- The old schedule is called invalid exactly when it is. A valid one is replaced only by one that
  burns less.
- Both totals are the same sum of running, starting and boiler fuel.
- The list of shortfalls has every hour that's short, with its amount, and no other hour.

## What's only tested

The proofs begin after the files are read, and end before the text is laid out. So these are only
tested: reading the files, carrying their figures and maintenance times over to the search, each
hour's boiler fuel, the replay of the old switching, the reason given for an invalid old schedule,
and the printing. Nothing is proved of the C code. It's tested, and its answers are checked on every
call to be a real set of machines, or amounts that aren't negative.

The tests also compare the plan with a separate model that tries every schedule of four hours, and
check the rules against the printed schedule for a year.
