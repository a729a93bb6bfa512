#include "genset.h"

#define ALL_MACHINES ((1u << GS_MACHINES) - 1)

/* A smaller set takes over only once the demand is down to this share of its rating, so that a
 * load which hovers at a threshold doesn't switch machines every hour. */
#define STEP_DOWN_PERCENT 90

static int64_t total_rating(const struct gs_plant *plant, unsigned set) {
  int64_t total = 0;
  for (int n = 0; n < GS_MACHINES; n++)
    if (set & (1u << n)) total += plant->machine[n].rating;
  return total;
}

/* Reads a curve at the fraction load / rating, along a straight line between its points. */
static int64_t read_curve(const int64_t curve[GS_POINTS], int64_t load, int64_t rating) {
  if (load >= rating) return curve[GS_POINTS - 1];

  int64_t point = load * (GS_POINTS - 1) / rating;
  int64_t past = load * (GS_POINTS - 1) % rating;
  return (curve[point] * (rating - past) + curve[point + 1] * past + rating / 2) / rating;
}

struct gs_output gs_run_hour(const struct gs_plant *plant, unsigned running, int64_t load) {
  struct gs_output output = {0, 0};
  int64_t rating = total_rating(plant, running);
  for (int n = 0; n < GS_MACHINES; n++) {
    if (!(running & (1u << n))) continue;
    output.fuel += read_curve(plant->machine[n].fuel, load, rating);
    output.heat += read_curve(plant->machine[n].heat, load, rating);
  }
  return output;
}

/* The smallest set of available machines that carries the demand on this share of its rating. If
 * none can, it's all of them. */
static unsigned smallest_set(const struct gs_plant *plant, unsigned available, int64_t demand,
                             int percent) {
  unsigned best = available;
  for (unsigned set = 0; set <= ALL_MACHINES; set++) {
    int64_t rating = total_rating(plant, set);
    if ((set & ~available) || rating * percent < demand * 100) continue;
    if (rating < total_rating(plant, best)) best = set;
  }
  return best;
}

unsigned gs_switch(const struct gs_plant *plant, unsigned running, unsigned locked_out,
                   int64_t load) {
  unsigned available = ALL_MACHINES & ~locked_out;
  int64_t demand = load + plant->reserve;
  if ((running & locked_out) || demand > total_rating(plant, running))
    return smallest_set(plant, available, demand, 100);

  unsigned smaller = smallest_set(plant, available, demand, STEP_DOWN_PERCENT);
  return total_rating(plant, smaller) < total_rating(plant, running) ? smaller : running;
}
