// The C side of old_module.stet. To use the real module, list its files here and call it below.
// First read the warnings in README.md, under "Putting in the real C module".
// files: legacy
// cc: -Ilegacy legacy/gearbox.c
#include "gearbox.h"
#include "stet.h"

// A thousandth of a millimeter is the micrometer that the module counts in.
static struct gearbox_shafts in_micrometers(Shafts shafts) {
  return (struct gearbox_shafts){
      .spacing = shafts.spacing_mm.units,
      .module = shafts.module_mm.units,
      .tolerance = shafts.tolerance_mm.units,
  };
}

static bool old_module_fits(Shafts shafts, Pair pair) {
  struct gearbox_shafts converted = in_micrometers(shafts);
  return gearbox_pair_fits(&converted, pair.driver, pair.driven);
}

static PairOrNone old_module_nearest_pair(Shafts shafts, int64_t min_teeth, Ratio ratio) {
  struct gearbox_shafts converted = in_micrometers(shafts);
  int driver, driven;
  if (!gearbox_nearest_pair(&converted, min_teeth, ratio.above, ratio.below, &driver, &driven)) {
    return (PairOrNone){.is_some = false};
  }

  return (PairOrNone){.is_some = true, .value = {.driver = driver, .driven = driven}};
}
