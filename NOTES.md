# Notes

## Open questions
1. **Where is the station's own C module?** SPEC.md speaks of one, but none was given.
   legacy/genset.c is a stand-in, written from the description, so its thresholds and its way of
   sharing load are guesses. Until the real one replaces it, the "old" total isn't the station's.
2. **May an old schedule be kept if it burns less by leaving an hour short?** Not here. A schedule
   is only valid if each hour is covered, or is as nearly covered as the machines' rules allow.
3. **What if a running machine is due for maintenance before its minimum time is up?** No schedule
   can keep both rules, so the command refuses the input and leaves that choice to the technician.

## Rules that must always hold
1. In every hour the running generators cover the load plus the reserve, or I'm told by how much
   they fall short.
2. I'm never left short in an hour that the generators could have covered, whatever it would save.
3. No machine runs during its maintenance.
4. No machine stops before its minimum running time, even one that was running before the forecast.
5. I never burn more than a valid old schedule would, and I'm never handed an invalid one.
6. Both fuel totals are counted the same way: running fuel, starting fuel and the boiler.
