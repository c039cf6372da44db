#ifndef SHORTEST_TURN_H
#define SHORTEST_TURN_H

#include <stdbool.h>
#include <stdint.h>

// Finds the position from `low` to `high` that faces `direction` and is the shortest turn from
// `current`, or the lower of two that are equally near. Returns false if there is none.
//
// Angles are in millionths of a degree, and `current` is from `low` to `high`.
bool shortest_turn(int64_t current, int64_t direction, int64_t low, int64_t high, int64_t *position);

#endif
