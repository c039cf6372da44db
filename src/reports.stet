// Lays out a night's comparison for the operator: each observation, and then the totals.
import unicode
import ./attempts { Attempt }
import ./comparisons { Comparison }
import ./numbers { number }
import ./totals { Summary, Totals, summarize }
import ./tracks { Seconds }

// Sequence breaks are only shown along with a plan.
pub fn report(comparison: Comparison) -> Text {
  shows_breaks = comparison.by_plan is not none
  observations = observations_table(comparison, shows_breaks)
  "{observations}\n{summary_text(summarize(comparison), shows_breaks)}"
}

fn observations_table(comparison: Comparison, shows_breaks: Bool) -> Text {
  var rows: List<List<Text>> = [
    ["#", "Target", "Exposure", "Rule", "Mount", "Rotator", "Turning", "Tracking"],
  ]
  for i, request in comparison.requests {
    heading: List<Text> = ["{i + 1}", request.target, seconds(request.exposure)]
    indent = List<Text>.filled(heading.size, "")
    remark = if comparison.is_interruption_avoided(i) { " (interruption avoided)" } else { "" }
    rows.push(heading + cells("old", comparison.by_old[i], "", shows_breaks))
    rows.push(indent + cells("new", comparison.by_new[i], remark, shows_breaks))
    if comparison.by_plan is some(by_plan) {
      rows.push(indent + cells("plan", by_plan[i], remark, shows_breaks))
    }
  }

  unicode.format_table(rows, [:right, :left, :right, :left, :right, :right, :right])
}

fn cells(rule: Str, attempt: Attempt?, remark: Str, shows_breaks: Bool) -> List<Text> {
  Attempt { start, turning, is_break, tracked, stop, .. } =
    attempt else return [rule, "-", "-", "-", "out of reach"]
  var outcome = match stop {
    some(stopped) => "stops after {seconds(tracked)}, {stopped.reason}"
    none => "finishes{remark}"
  }

  if is_break and shows_breaks { outcome.add(" (sequence break)") }
  [rule, "{number(start.mount)}°", "{number(start.rotator)}°", seconds(turning), outcome]
}

fn summary_text(summary: Summary, shows_breaks: Bool) -> Text {
  var rows: List<List<Text>> = [
    [""],
    ["Finished"],
    ["Interrupted"],
    ["Out of reach"],
    ["Exposure lost"],
    ["Turning"],
    ["Sequence breaks"],
  ]
  add_column(edit rows, "Old rule", summary.by_old)
  add_column(edit rows, "New rule", summary.by_new)
  if summary.by_plan is some(by_plan) { add_column(edit rows, "Plan", by_plan) }
  if not shows_breaks { _ = rows.pop() }

  var text = unicode.format_table(rows, [:left, :right, :right, :right])
  text.add("\nInterruptions avoided: {summary.avoided}\n")
  text.add("Extra turning time: {seconds(summary.extra_turning)}\n")
  if summary.saved_turning is some(saved) {
    text.add("Turning saved by the plan: {seconds(saved)}\n")
  }

  text
}

fn add_column(edit rows: List<List<Text>>, title: Str, totals: Totals) {
  Totals { finished, interrupted, out_of_reach, lost, turning, breaks } = totals
  column: List<Text> = [
    title,
    "{finished}",
    "{interrupted}",
    "{out_of_reach}",
    seconds(lost),
    seconds(turning),
    "{breaks}",
  ]
  for i, cell in column { rows[i].push(cell) }
}

fn seconds(time: Seconds) -> Text { "{number(time)} s" }
