// Lays out a night's comparison for the operator: each observation, and then the totals.
import unicode
import ./attempts { Attempt }
import ./nights { Comparison }
import ./totals { Summary, summarize }
import ./tracks { Seconds }

pub fn report(night: [Comparison]) -> Text { "{observations_table(night)}\n{summary(night)}" }

fn observations_table(night: [Comparison]) -> Text {
  var rows: List<List<Text>> = [
    ["#", "Target", "Exposure", "Rule", "Mount", "Rotator", "Turning", "Tracking"],
  ]
  for i, comparison in night {
    heading: List<Text> = ["{i + 1}", comparison.target, seconds(comparison.exposure)]
    remark = if comparison.is_interruption_avoided() { " (interruption avoided)" } else { "" }
    rows.push(heading + cells("old", comparison.by_old, ""))
    rows.push(List<Text>.filled(heading.size, "") + cells("new", comparison.by_new, remark))
  }

  unicode.format_table(rows, [:right, :left, :right, :left, :right, :right, :right])
}

fn cells(rule: Str, attempt: Attempt?, remark: Str) -> List<Text> {
  Attempt { start, turning, tracked, stop, .. } =
    attempt else return [rule, "-", "-", "-", "out of reach"]
  outcome = match stop {
    some(stopped) => "stops after {seconds(tracked)}, {stopped.reason}"
    none => "finishes{remark}"
  }

  [rule, "{number(start.mount)}°", "{number(start.rotator)}°", seconds(turning), outcome]
}

fn summary(night: [Comparison]) -> Text {
  Summary { by_old: older, by_new: newer, avoided, extra_turning } = summarize(night)
  rows: List<List<Text>> = [
    ["", "Old rule", "New rule"],
    ["Finished", "{older.finished}", "{newer.finished}"],
    ["Interrupted", "{older.interrupted}", "{newer.interrupted}"],
    ["Out of reach", "{older.out_of_reach}", "{newer.out_of_reach}"],
    ["Exposure lost", seconds(older.lost), seconds(newer.lost)],
    ["Turning", seconds(older.turning), seconds(newer.turning)],
  ]
  unicode.format_table(rows, [:left, :right, :right])
    + "\nInterruptions avoided: {avoided}\n"
    + "Extra turning time: {seconds(extra_turning)}\n"
}

fn seconds(time: Seconds) -> Text { "{number(time)} s" }

fn number<D: Decimal>(value: D) -> Text { value.text().without_trailing_zeros() }
