#include "gearbox.h"

#include <stdlib.h>

int gearbox_pair_fits(const struct gearbox_shafts *shafts, int driver, int driven) {
  /* The pitch diameters add up to twice the distance between the centers. */
  long long diameters = (long long)shafts->module * (driver + driven);
  return llabs(diameters - 2 * shafts->spacing) <= 2 * shafts->tolerance;
}

int gearbox_nearest_pair(const struct gearbox_shafts *shafts, int min_teeth, long long above,
                         long long below, int *driver, int *driven) {
  long most_teeth = 2 * (shafts->spacing + shafts->tolerance) / shafts->module;
  long long nearest = 0;
  int found = 0;

  for (int a = min_teeth; a <= GEARBOX_MAX_TEETH; a++) {
    for (int b = min_teeth; b <= GEARBOX_MAX_TEETH && a + b <= most_teeth; b++) {
      if (!gearbox_pair_fits(shafts, a, b)) continue;

      /* The pair is distance / (a * below) away. The products are under 9e12 * 999 * 999. */
      long long distance = llabs(b * below - a * above);
      if (!found || distance * *driver < nearest * a) {
        nearest = distance;
        *driver = a;
        *driven = b;
        found = 1;
      }
    }
  }

  return found;
}
