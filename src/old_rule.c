// The C side of old_rule.stet. The units of Degrees are millionths, as the old function's are.
// files: legacy
// cc: -Ilegacy legacy/shortest_turn.c
#include "shortest_turn.h"
#include "stet.h"

static DegreesOrNone old_rule_shortest_turn(Degrees current, Degrees direction, Degrees low, Degrees high) {
  DegreesOrNone position = {0};
  position.is_some = shortest_turn(current.units, direction.units, low.units, high.units, &position.value.units);
  return position;
}
