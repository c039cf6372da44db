// Lays out a night's comparison for the operator: each observation, and then the totals.
import unicode
import ./attempts { Attempt }
import ./nights { Comparison }
import ./tracks { Seconds }

pub fn report(night: [Comparison]) -> Text { "{observations_table(night)}\n{summary(night)}" }

fn observations_table(night: [Comparison]) -> Text {
  var rows: List<List<Text>> = [
    ["#", "Target", "Exposure", "Rule", "Mount", "Rotator", "Turning", "Tracking"],
  ]
  for i, comparison in night {
    heading: List<Text> = ["{i + 1}", comparison.target, seconds(comparison.exposure)]
    remark = if comparison.is_interruption_avoided() { " (interruption avoided)" } else { "" }
    rows.push(heading + cells("old", comparison.by_old, ""))
    rows.push(List<Text>.filled(heading.size, "") + cells("new", comparison.by_new, remark))
  }

  unicode.format_table(rows, [:right, :left, :right, :left, :right, :right, :right])
}

fn cells(rule: Str, attempt: Attempt?, remark: Str) -> List<Text> {
  Attempt { start, turning, tracked, stop, .. } =
    attempt else return [rule, "-", "-", "-", "out of reach"]
  outcome = match stop {
    some(stopped) => "stops after {seconds(tracked)}, at {stopped.limit}"
    none => "finishes{remark}"
  }

  [rule, "{number(start.mount)}°", "{number(start.rotator)}°", seconds(turning), outcome]
}

// One rule's night. `lost` is the exposure time that was asked for and not tracked.
data Totals {
  finished: Int = 0,
  interrupted: Int = 0,
  out_of_reach: Int = 0,
  lost: Seconds = 0,
  turning: Seconds = 0,
}

fn Totals.add(edit self, exposure: Seconds, attempt: Attempt?) {
  Attempt { turning, tracked, stop, .. } = attempt else {
    @out_of_reach += 1
    @lost += exposure
    return
  }

  if stop is none { @finished += 1 } else { @interrupted += 1 }
  @lost += exposure - tracked
  @turning += turning
}

fn summary(night: [Comparison]) -> Text {
  var older = Totals {}, newer = Totals {}
  for comparison in night {
    older.add(comparison.exposure, comparison.by_old)
    newer.add(comparison.exposure, comparison.by_new)
  }

  rows: List<List<Text>> = [
    ["", "Old rule", "New rule"],
    ["Finished", "{older.finished}", "{newer.finished}"],
    ["Interrupted", "{older.interrupted}", "{newer.interrupted}"],
    ["Out of reach", "{older.out_of_reach}", "{newer.out_of_reach}"],
    ["Exposure lost", seconds(older.lost), seconds(newer.lost)],
    ["Turning", seconds(older.turning), seconds(newer.turning)],
  ]
  avoided = night.count(comparison => comparison.is_interruption_avoided())
  unicode.format_table(rows, [:left, :right, :right])
    + "\nInterruptions avoided: {avoided}\n"
    + "Extra turning time: {seconds(newer.turning - older.turning)}\n"
}

fn seconds(time: Seconds) -> Text { "{number(time)} s" }

fn number<D: Decimal>(value: D) -> Text { value.text().without_trailing_zeros() }
