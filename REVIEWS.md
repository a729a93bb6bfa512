# Reviews

## 2027-01-09, at 1d17204

Two small bugs, both in the check of the forecast's headings. None was found in the schedule, the
fuel, the report or the sheet.

### Bugs, worst first

**1. An invisible blank before `essential_kw` loses that column, and the report then says that the
load is safe.** Join on a column from a file that begins with a byte-order mark, as a spreadsheet's
"CSV UTF-8" does:

    cut -d, -f1-3 example/trip_forecast.csv > loads.csv
    (printf '\357\273\277'; cut -d, -f4 example/trip_forecast.csv) > essential.csv
    paste -d, loads.csv essential.csv > joined.csv
    tmp/main example/trip_station.json joined.csv

- Right answer: exit code 2, quoting the heading. NOTES.md says that a heading with any blank
  around `essential_kw` other than a space or a tab is refused, since its figures wouldn't be read.
  The program does refuse this character after the heading, and calls it blank in a generator's
  name. Had the column been read, 14.0 kW would be at risk for 2 hours, with exit code 4.
- What it did: it ignored the operation's 80 kW, printed `The essential load survives a trip in
  every hour.` and exited with 0. With `--switches` it gave a different sheet from README.md's, and
  no warning. The heading looks right on a screen. A zero-width space (U+200B) there also gives exit
  code 0, and so do U+200C, U+200D and U+2060.

**2. A refusal quotes the right spelling as the wrong one.** End the heading with a line break, as a
spreadsheet's cell can:

    sed '1s/essential_kw/"essential_kw\n"/' example/trip_forecast.csv > break.csv
    tmp/main example/trip_station.json break.csv

- Right answer: the refusal quotes the heading that's in the file, as the ticket asks, so that the
  technician can see what to mend. A line break inside a heading is already shown, as `\x0a`.
- What it did: it exited with 2, rightly, but said `the heading "essential_kw" looks like a
  misspelled essential_kw`. A form feed before the heading does the same.

### For the owner to decide

Each of these was tried. None breaks a written rule, but each could hurt.

- **A pinned sheet doesn't say that load must be shed.** With 260 kW at 09:00 in the trip example,
  `--switches > sheet.txt` saves the very same sheet as with 81 kW. The 40 kW to shed is only on the
  terminal. This is NOTES.md's open question.
- **A typo in the heading's first word is still silent.** With `esential_kw`, the trip example loses
  its 80 kW, says that the load survives and exits with 0.
- **A stale station file is believed.** Move the trip example's forecast on a month, and Gentoo is
  still taken to have run for 2 hours. Also, `"running_for_hours": 0` means running and not stopped,
  so the sheet never starts that machine, though its second line does name it.
- **Two names can look alike on the sheet.** Call two machines `Gen 1`, one with a no-break space,
  and it says `START Gen 1` and then `STOP/maint Gen 1`, with no columns to tell them apart. A
  running machine named `-` gives `Already running: -`, which means none.
- **A forecast can lose its end unnoticed.** You've accepted a cut inside the last number. A cut
  just before the last `essential_kw` figure passes too, and the station's figure then holds: the
  trip example, cut after `09:00,81,70,`, exits with 0. And ditto marks (`"`) in a notes column of
  the last two rows make one CSV cell, so the last hour is dropped, even if it's short. The sheet's
  count of hours is the only sign.
- **Fuel after the forecast's end isn't counted.** The 72-hour example starts Adelie in its last
  hour, which commits it to two more that aren't priced.

### What was tried

- 4,000 random stations against a separate model, with ties, the largest figures, curves that bend,
  overlapping maintenance, leap days and new years. About 1,200 were rightly refused. For the rest,
  the rows, both totals, the verdict, trip cover's cost, the sheet and the exit code all agreed. The
  old module's switching was taken as printed.
- About 250 odd headings, cells, times, names and JSON fields, 2,000 damaged files, and the trip
  example cut at every byte. None panicked. The 23 given cases pass.
- The option in each position, the same content twice, swapped files, pipes, a link to the program,
  a full disk, closed outputs and a missing main.foreign.
- Two weeks with an essential load: 0.1 s with 24-hour minimum times, and 10.5 s and 464 MB with
  168, the slowest tried. A year with 24 took 3.7 s. These are about what README.md says.
