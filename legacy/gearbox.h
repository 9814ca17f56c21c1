/* A stand-in for the designers' old module, whose source didn't come with the specification.
 * It does the two things that SPEC.md describes. Only src/old_module.c calls it. */
#ifndef GEARBOX_H
#define GEARBOX_H

#define GEARBOX_MAX_TEETH 999

/* Lengths are in micrometers, and the module is above zero. */
struct gearbox_shafts {
  long spacing;
  long module;
  long tolerance;
};

/* Returns 1 if the two gears mesh when they're mounted on the shafts, and otherwise 0. */
int gearbox_pair_fits(const struct gearbox_shafts *shafts, int driver, int driven);

/* Finds the pair that fits and whose driven / driver is nearest to above / below, which are
 * each from 1 to 9e12. Of two that are equally near, it takes the one with the smaller driver.
 * Returns 0 if no pair fits, and otherwise 1. */
int gearbox_nearest_pair(const struct gearbox_shafts *shafts, int min_teeth, long long above,
                         long long below, int *driver, int *driven);

#endif
