# Notes

## Open questions
None.

## Rules that must always hold
1. In every hour the running generators cover the load plus the reserve, or I'm told by how much
   they fall short. I'm never left short in an hour that they could have covered, whatever it would
   save.
2. In every hour the essential load survives the trip of any one running machine, or I'm told how
   much would be lost. None is left at risk that the generators could have protected, whatever it
   would save.
3. No machine runs during its maintenance, or stops before its minimum running time, even one that
   was running before the forecast.
4. I never burn more than a valid old schedule would, and I'm never handed an invalid one.
5. Both fuel totals are counted the same way: running fuel, starting fuel and the boiler.
6. Trip cover never adds to a shortfall, and its printed cost is exactly the extra fuel that it
   takes.
7. If I start a machine at each `START`, and stop it at each `STOP` or `STOP/maint`, in the report
   or on the sheet, I run exactly the schedule whose fuel the report prints.
8. A machine's word has `maint` in it in every printed hour of its maintenance, and in no other.
9. Going down the sheet, I never meet a stop before a start of the same hour.
10. No invisible character gets my `essential_kw` column ignored: it's read, or it's refused.
11. Unless I'm warned that a machine is left stopped, obeying a schedule never gives the next
    forecast more shortfall or risk than one longer forecast would have.
12. Every maintenance job that's over before the forecast begins is named to me.

## Other rules

### The schedule and its fuel
- A stopped machine may start again in the next hour, and there's no minimum load.
- A run may go on past the end of the forecast. Maintenance after the end still rules out a start
  that's too near it, and still gets a running machine refused if it's inside its minimum time.
- That refusal leaves the choice of which rule to break to the technician. It advises moving the
  maintenance, or raising `running_for_hours`, which cuts that run short and no other.
- Running machines share the load in proportion to their ratings. Load above their total is shed,
  and burns no fuel. A shortfall comes out of the reserve first.
- An hour can have essential load at risk and be short too. Each is worked out by itself, the first
  from `trip_kw` alone and the second from the ratings. Of equal trips, the worst is the first in
  the station file.
- The boiler can make up any amount of heat, and costs nothing to start. Spare heat isn't stored.
- Each machine's fuel and the boiler's are rounded to 0.01 L in each hour, so the hours add up to
  the total. Each machine's waste heat is rounded to 0.1 kW.
- The old module runs the smallest set of machines that covers the load and the reserve, and steps
  down only when they're within 90% of a smaller set's rating. It leaves out a machine that's in
  maintenance in that hour, and knows nothing of minimum times or trips.

### What's printed
- If the old schedule has several faults in one hour, the one that's named is a machine's, then a
  shortfall, and last the load at risk.
- A machine that's running when the forecast begins shows `STOP/maint` in the first row, even if its
  job began earlier.
- Each column is as wide as its own longest cell. A count of 1,000 hours or more has commas.
- Consecutive hours at risk share a line exactly if they have the same amount and the same worst
  trip. If no machine can run, the line ends `lost with no machine running`. If nothing is at risk,
  the list is replaced by `The essential load survives a trip in every hour.`
- The sheet joins the machines that are already running by `+`, or has `-` for none. An hour's
  starts are in the station file's order, and so are its stops. If there are none at all, it says
  `No starts or stops.`
- Warnings come after everything else, past jobs first, and each kind in the station file's order. A
  machine that's left stopped gets its warning even if it never ran. A run that's refused, or can't
  write its schedule, has none.

### The input files
- Power has at most one decimal place, fuel two and the boiler's rate three. Power and fuel go from
  0 to 100,000, which keeps the C arithmetic from overflowing, and the boiler's rate up to 100. No
  power figure may be `null`. A rating and a `trip_kw` are above 0, and either may be the greater.
- An unknown field in the station file is refused, and so are two generators with one name. Names
  count as one if they differ only in case, in spaces at either end, in how an accent was typed or
  in having one control character for another. Other look-alikes, such as a no-break space for a
  space, count as two.
- The forecast's last line needs no line break, and a byte-order mark may begin the file. Spaces and
  tabs at a heading's ends don't count.
- Repeating one of the four headings that are read is refused. Extra columns may share a heading.
- A heading that begins with `essential`, in any case and once its invisible characters are left
  out, but isn't `essential_kw` is refused. If there are several, the first is quoted.
- A character is invisible if it's a control or format character, takes no room of its own (as a
  separately typed accent doesn't), is drawn as a blank, or is private or unassigned in Unicode. An
  ordinary space isn't, so `essen tial_kw` is a misspelling that's ignored.
- A quoted heading shows a tab as it is, another control character by an escape such as `\x0a`, and
  any other character outside ASCII by its code, such as `<U+FEFF>`. The refusal for a missing
  column lists the headings that weren't used, with codes too, but there a control character or a
  direction mark is shown as in `\u{a}`.
