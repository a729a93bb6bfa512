# Notes

## Open questions
None.

## Rules that must always hold
1. In every hour the running generators cover the load plus the reserve, or I'm told by how much
   they fall short. I'm never left short in an hour that they could have covered, whatever it would
   save.
2. In every hour the essential load survives the trip of any one running machine, or I'm told how
   much would be lost. None is left at risk that the generators could have protected, whatever it
   would save.
3. No machine runs during its maintenance, or stops before its minimum running time, even one that
   was running before the forecast.
4. I never burn more than a valid old schedule would, and I'm never handed an invalid one.
5. Both fuel totals are counted the same way: running fuel, starting fuel and the boiler.
6. Trip cover never adds to a shortfall, and its printed cost is exactly the extra fuel that it
   takes.
7. If I start a machine at each `START`, and stop it at each `STOP` or `STOP/maint`, in the report
   or on the sheet, I run exactly the schedule whose fuel the report prints.
8. A machine's word has `maint` in it in every printed hour of its maintenance, and in no other.
9. Going down the sheet, I never meet a stop before a start of the same hour.
10. No invisible character gets my `essential_kw` column ignored: it's read, or it's refused.
11. Unless I'm warned that a machine is left stopped, obeying a schedule never gives the next
    forecast more shortfall or risk than one longer forecast would have.
12. Every maintenance job that's over before the forecast begins is named to me.

## Other rules
- On a tie, the old schedule is kept. The search is exact, so a valid old one never burns less.
- An old schedule that's short, or leaves essential load at risk, where it needn't is invalid, and
  is never kept, whatever it saves. Within an hour, the fault that's named is a machine's, then a
  shortfall, and last the load at risk.
- An hour can have essential load at risk and be short too. Each is worked out by itself, the first
  from `trip_kw` and the second from the ratings.
- A count of 1,000 hours or more is printed with commas, in both lists.
- A running machine with maintenance inside what's left of its minimum time is refused, even if that
  maintenance begins after the forecast ends. Which rule to break is the technician's choice. The
  refusal advises moving the maintenance, or raising `running_for_hours`, which cuts that run short
  and no other.
- A run may go on past the end of the forecast, and its fuel there isn't counted. Maintenance after
  the end still rules out a start that's too near it.
- A machine that's left stopped gets its warning whether or not it'll be needed, and even if it
  never ran. If the schedule itself can't be written, the exit code is 3 and there are no warnings.
- A stopped machine may start again in the next hour, and there's no minimum load.
- Running machines share the load in proportion to their ratings. Load above their total is shed,
  and burns no fuel.
- A shortfall comes out of the reserve first, and the report says how much load is left to shed.
- Each column is as wide as its own longest cell, so `STOP/maint` widens only a column that has it.
- The boiler can make up any amount of heat, and costs nothing to start. Spare heat isn't stored.
- Each machine's fuel and the boiler's are rounded to 0.01 L in each hour, so the hours add up to
  the total. Each machine's waste heat is rounded to 0.1 kW.
- `running_for_hours` is taken to be true of the forecast's first hour, whatever its date, so it has
  to be brought up to date with each new forecast.
- The old module runs the smallest set of machines that covers the load and the reserve, and steps
  down only when they're within 90% of a smaller set's rating. It leaves out a machine that's in
  maintenance in that hour, and knows nothing of minimum times.
- Times are whole hours of station time, such as `2027-06-21 18:00`, with no clock changes.
- Power has at most one decimal place, fuel two and the boiler's rate three. Power and fuel go from
  0 to 100,000, which keeps the C arithmetic from overflowing, and the boiler's rate up to 100.
- An unknown field in the station file is refused, and so are two generators with one name. Names
  count as one if they differ only in case, in spaces at either end, in how an accent was typed or
  in having one control character for another. Other look-alikes, such as a no-break space for a
  space, count as two.
- In a heading, a character is invisible if it's a control or format character, takes no room of its
  own (as a separately typed accent doesn't), is drawn as a blank, or is private or unassigned in
  Unicode. An ordinary space isn't, so `essen tial_kw` is a misspelling that's ignored.
- If several headings look like a misspelled `essential_kw`, the first is quoted. A tab inside it
  is printed as it is, and a direction mark by its code, such as `<U+200E>`.
- The refusal for a missing column lists the headings that weren't used, with codes too. There a
  control character or a direction mark is shown as in `\u{a}`.
- `null` is refused for `essential_kw` and `trip_kw`, as it is for any other power figure.
- Between two sets of equal rating, the old module chooses by the station file's order, so the
  printed saving depends on that order.
- A forecast can lose its end unnoticed, if it's cut just before an `essential_kw` figure, or has
  ditto marks (`"`) in its last two rows.
- A heading such as `#essential_kw`, or an empty one, is ignored with its figures. The station's
  figure then holds in every hour.
- `"running_for_hours": 0` means running. A running machine named `-` reads as none on the sheet.
