// The C side of old_module.stet. It only converts arguments: the work is done in legacy/.
// files: legacy
// cc: -Ilegacy legacy/genset.c
#include "genset.h"
#include "stet.h"

static struct gs_plant to_gs_plant(Plant plant) {
  struct gs_plant converted = {.reserve = plant.reserve.units};
  for (int n = 0; n < GS_MACHINES; n++) {
    DataSheet sheet = plant.machines.data[n];
    converted.machine[n].rating = sheet.rating.units;
    for (int point = 0; point < GS_POINTS; point++) {
      converted.machine[n].fuel[point] = sheet.fuel.data[point].units;
      converted.machine[n].heat[point] = sheet.heat.data[point].units;
    }
  }
  return converted;
}

static Output old_module_run_hour(Plant plant, int64_t running, Kw load) {
  struct gs_plant converted = to_gs_plant(plant);
  struct gs_output output = gs_run_hour(&converted, (unsigned)running, load.units);
  return (Output){.fuel = {output.fuel}, .heat = {output.heat}};
}

static int64_t old_module_next_lineup(Plant plant, int64_t running, int64_t locked_out, Kw load) {
  struct gs_plant converted = to_gs_plant(plant);
  return gs_switch(&converted, (unsigned)running, (unsigned)locked_out, load.units);
}
