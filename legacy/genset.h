/* Fuel use and load-threshold switching for the powerhouse.
 *
 * Power is in tenths of a kW, and fuel is in hundredths of a litre. A set of machines is a bit
 * mask, in which bit n stands for machine n. Every value given must be from 0 to 10,000,000, and
 * every rating above 0.
 */
#ifndef GENSET_H
#define GENSET_H

#include <stdint.h>

#define GS_MACHINES 3
#define GS_POINTS 5 /* A curve has a point at 0, 25, 50, 75 and 100% of the rating. */

struct gs_machine {
  int64_t rating;
  int64_t fuel[GS_POINTS]; /* burned in an hour */
  int64_t heat[GS_POINTS]; /* recovered for the station */
};

struct gs_plant {
  struct gs_machine machine[GS_MACHINES];
  int64_t reserve;
};

struct gs_output {
  int64_t fuel;
  int64_t heat;
};

/* What the running machines burn and give off in one hour. They share the load in proportion to
 * their ratings, and any load above their total rating is shed. */
struct gs_output gs_run_hour(const struct gs_plant *plant, unsigned running, int64_t load);

/* The machines to run this hour, given those that ran in the last one and those locked out now. */
unsigned gs_switch(const struct gs_plant *plant, unsigned running, unsigned locked_out,
                   int64_t load);

#endif
