# Notes

## Open questions
1. **Where is the station's own C module?** SPEC.md speaks of one, but none was given.
   legacy/genset.c is a stand-in, written from the description, so its thresholds and its way of
   sharing load are guesses. Until the real one replaces it, the "old" total isn't the station's.
2. **May an old schedule be kept if it burns less by leaving an hour short?** Not here. A schedule
   is only valid if each hour is covered, or is as nearly covered as the machines' rules allow.
3. **What if a running machine is due for maintenance before its minimum time is up?** No schedule
   can keep both rules, so the command refuses the input and leaves that choice to the technician.
   It does so even if that maintenance begins after the forecast ends. It advises moving the
   maintenance, or raising `running_for_hours`, which cuts that run short and no other.

## Rules that must always hold
1. In every hour the running generators cover the load plus the reserve, or I'm told by how much
   they fall short.
2. I'm never left short in an hour that the generators could have covered, whatever it would save.
3. No machine runs during its maintenance.
4. No machine stops before its minimum running time, even one that was running before the forecast.
5. I never burn more than a valid old schedule would, and I'm never handed an invalid one.
6. Both fuel totals are counted the same way: running fuel, starting fuel and the boiler.

## Other rules
- On a tie, the old schedule is kept. The search is exact, so a valid old one never burns less.
- A run may go on past the end of the forecast, and its fuel there isn't counted. Maintenance after
  the end still rules out a start that's too near it.
- A stopped machine may start again in the next hour, and there's no minimum load.
- Running machines share the load in proportion to their ratings. Load above their total is shed,
  and burns no fuel.
- A shortfall comes out of the reserve first, and the report says how much load is left to shed.
- The boiler can make up any amount of heat, and costs nothing to start. Spare heat isn't stored.
- Each machine's fuel and the boiler's are rounded to 0.01 L in each hour, so the hours add up to
  the total. Each machine's waste heat is rounded to 0.1 kW.
- A machine that runs right up to its maintenance shows STOP in the first hour of it, and `maint`
  after that.
- The old module runs the smallest set of machines that covers the load and the reserve, and steps
  down only when they're within 90% of a smaller set's rating. It leaves out a machine that's in
  maintenance in that hour, and knows nothing of minimum times.
- Times are whole hours of station time, such as `2027-06-21 18:00`, with no clock changes.
- Power has at most one decimal place, fuel two and the boiler's rate three. Power and fuel go from
  0 to 100,000, which keeps the C arithmetic from overflowing, and the boiler's rate up to 100.
- An unknown field in the station file is refused, and so are two generators with one name. Names
  count as one if they differ only in case, in spaces at either end, in how an accent was typed or
  in which control characters they have. Extra columns in the forecast are ignored.
