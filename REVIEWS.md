# Reviews

## 2027-01-09, second review, at e0cc8a3

This looked where the review below didn't. It found one small bug, a forecast that's wrongly
refused, and no wrong schedule or total. The code hasn't changed since that review, so its two bugs
are still open.

### Bug

**Two extra columns with the same heading get the whole forecast refused.** A spreadsheet might have
a `note` beside the load and another beside the heat:

    sed '1s/$/,note,note/; 2,$s/$/,,/' example/trip_forecast.csv > notes.csv
    tmp/main example/trip_station.json notes.csv

- Right answer: the trip example's report, and exit code 4. The ticket, README.md and NOTES.md all
  say that other extra columns are ignored. Neither column is read, so nothing is in doubt. The
  program does give that report with `note,Note` or `note, note`, or two empty headings.
- What it did: it printed no schedule, and exited with 2, saying `two columns have the same name, on
  line 1`, but not which name. It says the same when every line ends in `, , `, and then there's no
  name in the file to look for.

### For the owner to decide

Each of these was tried. None breaks a written rule, but each could hurt.

- **Obeying one sheet can force load to be shed on the next, with no warning.** A machine may be
  stopped when it can't be started again before its maintenance, even if the station file shows that
  it'll be needed just after the forecast ends. Take example/station.json with only Emperor running,
  for 20 hours. On 2027-06-22, give Gentoo maintenance from 09:00 until 12:00, and Emperor from
  12:00 until 15:00. Every hour has 80 kW of load and 60 of heat.
  - With rows from 03:00 to 07:00, the sheet says `START Gentoo` and `STOP Emperor`, and exits with
    0.
  - Obey it, bring `running_for_hours` up to date, and plan 08:00 to 12:00. Emperor's 6 hours no
    longer fit before its maintenance, so 20 kW must be shed for 3 hours.
  - Planned as one forecast, Emperor stays on and no hour is short. So it's safer to plan again well
    before a forecast runs out, which README.md doesn't say.
- **The saving depends on the order of the station file.** In the 72-hour example, Adelie and Gentoo
  together have Emperor's 160 kW, and no rule says which the old module takes. Swap Gentoo and
  Emperor in the file, and `18.97 L less` becomes `35.01 L less`, with a different fault named. The
  new schedule's total is the same. The old total is the stand-in's, but NOTES.md doesn't give this
  rule.
- **Maintenance with the wrong year is dropped silently.** Type 2026 for both of Gentoo's times in
  the trip example, as is easy in January. Gentoo then runs from 09:00 to 12:00, in the hours that
  were meant, and the exit code is 0 in place of 4. Nothing says that a job is wholly in the past.
- **More headings lose the essential figures.** Like `esential_kw` below, `'essential_kw'` with its
  quotes, `#essential_kw` and an empty heading over those figures all make the trip example say that
  the load survives, and exit with 0.

### What was tried

- 1,500 random stations, of which 130 were refused. For the rest, each hour of the "Old module"
  column followed NOTES.md's thresholds, with either choice allowed on a tie. Reordering the machines
  changed neither the new total nor the exit code. Cutting maintenance into repeated, shuffled hours
  changed nothing. Planning again from a later hour cost exactly what was left. Planning a first
  part alone, and then the rest, changed the shortfall in 10 cases, which led to the first item
  above.
- The C module's process: a renamed program, a library or loader that's cut short or can't be run,
  few file handles, one processor and an empty environment. Also, during a run: signals, a pause of
  12 s, reinstalling the program and killing that process. Each gave the right report, or none and
  a failing exit code. Killing it during the C calls gives 101. Nothing hung or was left running.
- 288 layouts of one forecast (column order, quotes, padding and a byte-order mark), 16,384 columns,
  a million blank rows, repeated JSON fields, the largest whole numbers, and wide, right-to-left and
  control characters in names. A forecast in UTF-16 or Latin-1, or with semicolons, is refused.
- Two weeks with minimum times from 84 hours to 10^18. The slowest was 168, at 5.1 s, as README.md
  says. Twenty years of daily maintenance on each machine took under 0.1 s.

## 2027-01-09, at 1d17204

Two small bugs, both in the check of the forecast's headings. None was found in the schedule, the
fuel, the report or the sheet.

### Bugs, worst first

**1. An invisible blank before `essential_kw` loses that column, and the report then says that the
load is safe.** Join on a column from a file that begins with a byte-order mark, as a spreadsheet's
"CSV UTF-8" does:

    cut -d, -f1-3 example/trip_forecast.csv > loads.csv
    (printf '\357\273\277'; cut -d, -f4 example/trip_forecast.csv) > essential.csv
    paste -d, loads.csv essential.csv > joined.csv
    tmp/main example/trip_station.json joined.csv

- Right answer: exit code 2, quoting the heading. NOTES.md says that a heading with any blank
  around `essential_kw` other than a space or a tab is refused, since its figures wouldn't be read.
  The program does refuse this character after the heading, and calls it blank in a generator's
  name. Had the column been read, 14.0 kW would be at risk for 2 hours, with exit code 4.
- What it did: it ignored the operation's 80 kW, printed `The essential load survives a trip in
  every hour.` and exited with 0. With `--switches` it gave a different sheet from README.md's, and
  no warning. The heading looks right on a screen. A zero-width space (U+200B) there also gives exit
  code 0, and so do U+200C, U+200D and U+2060.

**2. A refusal quotes the right spelling as the wrong one.** End the heading with a line break, as a
spreadsheet's cell can:

    sed '1s/essential_kw/"essential_kw\n"/' example/trip_forecast.csv > break.csv
    tmp/main example/trip_station.json break.csv

- Right answer: the refusal quotes the heading that's in the file, as the ticket asks, so that the
  technician can see what to mend. A line break inside a heading is already shown, as `\x0a`.
- What it did: it exited with 2, rightly, but said `the heading "essential_kw" looks like a
  misspelled essential_kw`. A form feed before the heading does the same.

### For the owner to decide

Each of these was tried. None breaks a written rule, but each could hurt.

- **A pinned sheet doesn't say that load must be shed.** With 260 kW at 09:00 in the trip example,
  `--switches > sheet.txt` saves the very same sheet as with 81 kW. The 40 kW to shed is only on the
  terminal. This is NOTES.md's open question.
- **A typo in the heading's first word is still silent.** With `esential_kw`, the trip example loses
  its 80 kW, says that the load survives and exits with 0.
- **A stale station file is believed.** Move the trip example's forecast on a month, and Gentoo is
  still taken to have run for 2 hours. Also, `"running_for_hours": 0` means running and not stopped,
  so the sheet never starts that machine, though its second line does name it.
- **Two names can look alike on the sheet.** Call two machines `Gen 1`, one with a no-break space,
  and it says `START Gen 1` and then `STOP/maint Gen 1`, with no columns to tell them apart. A
  running machine named `-` gives `Already running: -`, which means none.
- **A forecast can lose its end unnoticed.** You've accepted a cut inside the last number. A cut
  just before the last `essential_kw` figure passes too, and the station's figure then holds: the
  trip example, cut after `09:00,81,70,`, exits with 0. And ditto marks (`"`) in a notes column of
  the last two rows make one CSV cell, so the last hour is dropped, even if it's short. The sheet's
  count of hours is the only sign.
- **Fuel after the forecast's end isn't counted.** The 72-hour example starts Adelie in its last
  hour, which commits it to two more that aren't priced.

### What was tried

- 4,000 random stations against a separate model, with ties, the largest figures, curves that bend,
  overlapping maintenance, leap days and new years. About 1,200 were rightly refused. For the rest,
  the rows, both totals, the verdict, trip cover's cost, the sheet and the exit code all agreed. The
  old module's switching was taken as printed.
- About 250 odd headings, cells, times, names and JSON fields, 2,000 damaged files, and the trip
  example cut at every byte. None panicked. The 23 given cases pass.
- The option in each position, the same content twice, swapped files, pipes, a link to the program,
  a full disk, closed outputs and a missing main.foreign.
- Two weeks with an essential load: 0.1 s with 24-hour minimum times, and 10.5 s and 464 MB with
  168, the slowest tried. A year with 24 took 3.7 s. These are about what README.md says.
