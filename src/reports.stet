// Lays out a night's comparison for the operator: each observation, and then the totals.
import unicode
import ./attempts { Attempt }
import ./comparisons { Comparison }
import ./plans { Planned }
import ./totals { Summary, Totals, add_up, summarize }
import ./tracks { Seconds }

// Sequence breaks are only shown along with a plan.
pub fn report(comparison: Comparison, planned: Planned? = none) -> Text {
  "{observations_table(comparison, planned)}\n{summary(comparison, planned)}"
}

fn observations_table(comparison: Comparison, planned: Planned?) -> Text {
  var rows: List<List<Text>> = [
    ["#", "Target", "Exposure", "Rule", "Mount", "Rotator", "Turning", "Tracking"],
  ]
  for i, request in comparison.requests {
    heading: List<Text> = ["{i + 1}", request.target, seconds(request.exposure)]
    indent = List<Text>.filled(heading.size, "")
    remark = if comparison.is_interruption_avoided(i) { " (interruption avoided)" } else { "" }
    rows.push(heading + cells("old", comparison.by_old[i], "", planned?.old_breaks[i] else false))
    rows.push(
      indent + cells("new", comparison.by_new[i], remark, planned?.new_breaks[i] else false)
    )
    if planned is some(plan) {
      rows.push(indent + cells("plan", plan.by_plan[i], remark, plan.plan_breaks[i]))
    }
  }

  unicode.format_table(rows, [:right, :left, :right, :left, :right, :right, :right])
}

fn cells(rule: Str, attempt: Attempt?, remark: Str, is_break: Bool) -> List<Text> {
  Attempt { start, turning, tracked, stop, .. } =
    attempt else return [rule, "-", "-", "-", "out of reach"]
  var outcome = match stop {
    some(stopped) => "stops after {seconds(tracked)}, {stopped.reason}"
    none => "finishes{remark}"
  }

  if is_break { outcome.add(" (sequence break)") }
  [rule, "{number(start.mount)}°", "{number(start.rotator)}°", seconds(turning), outcome]
}

fn summary(comparison: Comparison, planned: Planned?) -> Text {
  Summary { by_old, by_new, avoided, extra_turning } = summarize(comparison)
  var rows: List<List<Text>> = [
    [""],
    ["Finished"],
    ["Interrupted"],
    ["Out of reach"],
    ["Exposure lost"],
    ["Turning"],
  ]
  add_column(edit rows, "Old rule", by_old)
  add_column(edit rows, "New rule", by_new)
  var figures = "Interruptions avoided: {avoided}\nExtra turning time: {seconds(extra_turning)}\n"
  if planned is some(plan) {
    by_plan = add_up(comparison.requests, plan.by_plan)
    add_column(edit rows, "Plan", by_plan)
    rows.push([
      "Sequence breaks",
      count(plan.old_breaks),
      count(plan.new_breaks),
      count(plan.plan_breaks),
    ])
    figures.add("Turning saved by the plan: {seconds(by_new.turning - by_plan.turning)}\n")
  }

  "{unicode.format_table(rows, [:left, :right, :right, :right])}\n{figures}"
}

fn add_column(edit rows: List<List<Text>>, title: Str, totals: Totals) {
  Totals { finished, interrupted, out_of_reach, lost, turning } = totals
  column: List<Text> = [
    title,
    "{finished}",
    "{interrupted}",
    "{out_of_reach}",
    seconds(lost),
    seconds(turning),
  ]
  for i, cell in column { rows[i].push(cell) }
}

fn count(breaks: [Bool]) -> Text { "{breaks.count(is_break => is_break)}" }

fn seconds(time: Seconds) -> Text { "{number(time)} s" }

pub fn number<D: Decimal>(value: D) -> Text { value.text().without_trailing_zeros() }
