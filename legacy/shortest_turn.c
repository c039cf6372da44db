// The observatory's older rule for one axis. It sees only where a target is at the start of an
// exposure, and not where it's going.
#include "shortest_turn.h"

#define FULL_TURN INT64_C(360000000)

bool shortest_turn(int64_t current, int64_t direction, int64_t low, int64_t high, int64_t *position) {
  int64_t up = (direction - current) % FULL_TURN;
  if (up < 0) up += FULL_TURN;
  int64_t down = FULL_TURN - up;

  bool can_go_up = current + up <= high;
  bool can_go_down = current - down >= low;
  if (!can_go_up && !can_go_down) return false;

  bool goes_up = can_go_up && (!can_go_down || up < down);
  *position = goes_up ? current + up : current - down;
  return true;
}
