// A model of the whole command, from its two files to the words of its report or its CSV. It shares
// no code with the program. Angles are in millionths of a degree and times are in milliseconds, and
// where the program divides, the model searches.

const hour = 30_000_000
const turn = 360_000_000

// A generated angle is some hours on a clock face and a nudge, so that it's often exactly at a
// limit or just beside one, and often nowhere near a round number.
type Hours = Int where -5 <= it <= 5
type Nudge = Int where -hour < it < hour
data Arc { hours: Hours, nudge: Nudge }

// This is always less than half a turn.
fn Arc.size(self) -> Int { @hours * hour + @nudge }

type Speed = Int where 1000 <= it <= 360_000_000
type Gap = Int where 1 <= it <= 200_000_000
type Turns = Int where -2 <= it <= 2

// The arcs are how far each limit is from half a turn, and where in between the axis is parked.
data Axis { below: Arc, above: Arc, parked: Arc, speed: Speed }

// How a step's time compares with what the slower axis needs for it.
type Pace = enough | just_enough | just_short | arbitrary

// `turns` only changes how the row's directions are written.
data Step { gap: Gap, pace: Pace, mount: Arc, rotator: Arc, turns: Turns }
type Steps = List<Step> where it.size <= 5

// With only two names, many observations continue a sequence.
type Name = Int where 1 <= it <= 2
data Target { name: Name, mount: Arc, rotator: Arc, steps: Steps }
type Targets = List<Target> where 1 <= it.size <= 6

// Unless a night is hurried, every step has enough time, so that its tracks go on to meet limits.
pub data Night { mount: Axis, rotator: Axis, targets: Targets, is_hurried: Bool }

pub data Pose { mount: Int, rotator: Int }

// `reason` is none if the exposure finishes.
pub data Way { start: Pose, tracked: Int, reason: Text?, end: Pose }

// Returns the last number from `low` to `high` that passes, given that `low` does and that none
// does after one that doesn't.
fn last_passing(low: Int, high: Int, passes: fn(Int) -> Bool) -> Int {
  var passing = low, failing = high + 1
  while failing - passing > 1 {
    middle = (passing + failing) >> 1
    if passes(middle) { passing = middle } else { failing = middle }
  }

  passing
}

fn Axis.low(self) -> Int { -turn / 2 - @below.size() }

fn Axis.high(self) -> Int { turn / 2 + @above.size() }

fn Axis.parked_at(self) -> Int { @parked.size().clamp(@low(), @high()) }

// Whether the axis is within its limits, `time` into a step from `position`.
fn Axis.holds(self, position: Int, step: Arc, gap: Int, time: Int) -> Bool {
  @low() * gap <= position * gap + step.size() * time <= @high() * gap
}

fn Axis.starts(self, direction: Int) -> List<Int> {
  [-2, -1, 0, 1, 2].map(turns => direction + turns * turn).filter(at => @low() <= at <= @high())
}

fn Axis.turning(self, distance: Int) -> Int {
  1 + last_passing(-1, 2 * turn, time => time * @speed < distance.abs() * 1000)
}

// Counts only the whole millionths that have been turned.
fn Arc.turned(self, gap: Int, time: Int) -> Int {
  @size().sign() * last_passing(0, turn, part => part * gap <= @size().abs() * time)
}

// The first directions are spread over the whole circle.
fn Target.first(self) -> Pose {
  Pose { mount: turn / 2 + @mount.size(), rotator: turn / 2 + @rotator.size() }
}

fn Night.gap(self, step: Step) -> Int {
  needed = max(@mount.turning(step.mount.size()), @rotator.turning(step.rotator.size()))
  pace: Pace = if @is_hurried { step.pace } else { :enough }
  match pace {
    :enough => max(needed, step.gap)
    :just_enough => max(needed, 1)
    :just_short => max(needed - 1, 1)
    :arbitrary => step.gap
  }
}

fn Night.exposure(self, target: Target) -> Int { target.steps.sum(step => @gap(step)) }

fn Night.follow(self, target: Target, start: Pose) -> Way {
  var end = start, tracked = 0
  for step in target.steps {
    Step { mount, rotator, .. } = step
    gap = @gap(step)
    too_fast: Text? = match (
      @mount.turning(mount.size()) > gap,
      @rotator.turning(rotator.size()) > gap,
    ) {
      (true, true) => "both axes"
      (true, false) => "the mount"
      (false, true) => "the rotator"
      (false, false) => none
    }

    if too_fast is some(axes) {
      return Way { start, tracked, reason: "too fast for {axes}", end }
    }

    mount_time = last_passing(0, gap, time => @mount.holds(end.mount, mount, gap, time))
    rotator_time = last_passing(0, gap, time => @rotator.holds(end.rotator, rotator, gap, time))
    time = min(mount_time, rotator_time)
    tracked += time
    end.mount += mount.turned(gap, time)
    end.rotator += rotator.turned(gap, time)
    if time < gap {
      limit: Text = match (mount_time == time, rotator_time == time) {
        (true, true) => "both limits"
        (true, false) => "the mount's limit"
        (false, _) => "the rotator's limit"
      }

      return Way { start, tracked, reason: "at {limit}", end }
    }
  }

  Way { start, tracked, reason: none, end }
}

// Lists every way to start, with the nearest first, and then the lowest.
fn Night.ways(self, target: Target, from: Pose) -> List<Way> {
  var ways = List<Way>()
  for mount in @mount.starts(target.first().mount) {
    for rotator in @rotator.starts(target.first().rotator) {
      ways.push(@follow(target, Pose { mount, rotator }))
    }
  }

  ways.sorted_by(
    way => (way.start.mount - from.mount).abs() + (way.start.rotator - from.rotator).abs()
  )
}

fn Night.parked(self) -> Pose {
  Pose { mount: @mount.parked_at(), rotator: @rotator.parked_at() }
}

// Returns the way that the old rule takes for each target, and the way that the new one does.
pub fn Night.choices(self) -> List<(Way?, Way?)> {
  var choices = List<(Way?, Way?)>(), old_pose = @parked(), new_pose = @parked()
  for target in @targets {
    nearest = @ways(target, old_pose).first()
    longest = @ways(target, new_pose).min_by(way => -way.tracked)
    old_pose = nearest?.end else old_pose
    new_pose = longest?.end else new_pose
    choices.push((nearest, longest))
  }

  choices
}

fn decimal(units: Int, places: Int) -> Text {
  var digits = units.abs().zero_pad(places + 1)
  digits.insert(digits.size - places, ".")
  while digits.ends_with("0") { _ = digits.pop() }
  "{if units < 0 { "-" } else { "" }}{digits.trim_suffix(".")}"
}

fn degrees(millionths: Int) -> Text { decimal(millionths, 6) }

fn seconds(milliseconds: Int) -> Text { decimal(milliseconds, 3) }

fn Axis.json(self) -> Text {
  "\{\"low\": {degrees(@low())}, \"high\": {degrees(@high())}, "
    + "\"speed\": {degrees(@speed)}, \"parked\": {degrees(@parked_at())}}"
}

pub fn Night.telescope_file(self) -> Text {
  "\{\"mount\": {@mount.json()}, \"rotator\": {@rotator.json()}}"
}

fn row(name: Str, time: Int, pose: Pose, turns: Int) -> Text {
  azimuth = pose.mount.floor_mod(turn) + turns * turn
  rotator = pose.rotator.floor_mod(turn) - turns * turn
  "{name},{seconds(time)},{degrees(azimuth)},{degrees(rotator)}\n"
}

pub fn Night.list_file(self) -> Text {
  var list = "target,seconds,azimuth,rotator\n"
  for target in @targets {
    var time = 0, pose = target.first()
    list.add(row("M{target.name}", time, pose, 0))
    for step in target.steps {
      time += @gap(step)
      pose.mount += step.mount.size()
      pose.rotator += step.rotator.size()
      list.add(row("M{target.name}", time, pose, step.turns))
    }
  }

  list
}

// One rule's telescope, and its night so far.
data Run {
  pose: Pose,
  name: Name? = none,  // of the last target that was observed
  finished: Int = 0,
  interrupted: Int = 0,
  out_of_reach: Int = 0,
  tracked: Int = 0,
  turning: Int = 0,
  breaks: Int = 0,
}

data Turn { time: Int, is_break: Bool }

// Observes in the chosen way, and returns the turn to its start.
fn Run.observe(edit self, night: Night, target: Target, chosen: Way?) -> Turn {
  Way { start, tracked, reason, end } = chosen else {
    @out_of_reach += 1
    return Turn { time: 0, is_break: false }
  }

  mount = (start.mount - @pose.mount).abs()
  rotator = (start.rotator - @pose.rotator).abs()
  time = max(night.mount.turning(mount), night.rotator.turning(rotator))
  is_break = @name == target.name and max(mount, rotator) > turn / 2
  @pose = end
  @name = target.name
  @tracked += tracked
  @turning += time
  if is_break { @breaks += 1 }
  if reason is none { @finished += 1 } else { @interrupted += 1 }
  Turn { time, is_break }
}

data Plan { run: Run, ways: List<Way?> }

// Lists every plan that tracks each target as long as can be, in the order that settles a tie.
fn Night.plans(self) -> List<Plan> {
  var plans: List<Plan> = [Plan { run: Run { pose: @parked() }, ways: [] }]
  for target in @targets {
    ways = @ways(target, @parked())
    longest = ways.filter(way => ways.all(other => other.tracked <= way.tracked))
    plans = plans.flat_map(plan => {
      from = plan.run.pose
      in_order = longest.sorted_by(way => {
        Pose { mount, rotator } = way.start
        ((mount - from.mount).abs(), mount, (rotator - from.rotator).abs(), rotator)
      })

      choices: List<Way?> = if in_order.is_empty() {
        [none]
      } else {
        in_order.map(way => some(way))
      }

      choices.map(chosen => {
        var run = plan.run
        _ = run.observe(self, target, chosen)
        Plan { run, ways: plan.ways + [chosen] }
      })
    })
  }

  plans
}

fn Night.best_plan(self) -> List<Way?> {
  @plans().min_by(plan => (plan.run.breaks, plan.run.turning))?.ways else panic("there's a plan")
}

fn describe(chosen: Way?, turning: Int) -> Text {
  Way { start, tracked, reason, .. } = chosen else return "- - - out of reach"
  outcome = reason.map(why => "stops after {seconds(tracked)} s, {why}") else "finishes"
  "{degrees(start.mount)}° {degrees(start.rotator)}° {seconds(turning)} s {outcome}"
}

// Returns the lines of the report, with one space between words.
pub fn Night.report_lines(self, has_plan: Bool) -> List<Text> {
  planned = if has_plan { @best_plan() } else { [] }
  var runs = List.filled(if has_plan { 3 } else { 2 }, Run { pose: @parked() }), avoided = 0
  var lines: List<Text> = ["# Target Exposure Rule Mount Rotator Turning Tracking"]
  for i, (nearest, longest) in @choices() {
    target = @targets[i]
    is_avoided = nearest?.reason is not none and longest is some(way) and way.reason is none
    if is_avoided { avoided += 1 }
    var rows: List<(Text, Way?)> = [
      ("{i + 1} M{target.name} {seconds(@exposure(target))} s old", nearest),
      ("new", longest),
    ]
    if has_plan { rows.push(("plan", planned[i])) }
    for rule, (heading, chosen) in rows {
      Turn { time, is_break } = runs[rule].observe(self, target, chosen)
      var line = "{heading} {describe(chosen, time)}"
      if is_avoided and rule > 0 { line.add(" (interruption avoided)") }
      if is_break and has_plan { line.add(" (sequence break)") }
      lines.push(line)
    }
  }

  asked = @targets.sum(target => @exposure(target))
  lines += [
    "",
    if has_plan { "Old rule New rule Plan" } else { "Old rule New rule" },
    "Finished {columns(runs, run => "{run.finished}")}",
    "Interrupted {columns(runs, run => "{run.interrupted}")}",
    "Out of reach {columns(runs, run => "{run.out_of_reach}")}",
    "Exposure lost {columns(runs, run => "{seconds(asked - run.tracked)} s")}",
    "Turning {columns(runs, run => "{seconds(run.turning)} s")}",
  ]
  if has_plan {
    lines.push("Sequence breaks {columns(runs, run => "{run.breaks}")}")
  }

  lines += [
    "",
    "Interruptions avoided: {avoided}",
    "Extra turning time: {seconds(runs[1].turning - runs[0].turning)} s",
  ]
  if has_plan {
    lines.push("Turning saved by the plan: {seconds(runs[1].turning - runs[2].turning)} s")
  }

  lines
}

fn columns(runs: [Run], cell: fn(Run) -> Text) -> Text { runs.map(cell).join(" ") }

fn nearest_second(milliseconds: Int) -> Int {
  last_passing(0, milliseconds, whole => whole * 1000 - 500 <= milliseconds)
}

// Whether tracking can last this long. Past the end of an exposure, its last step carries on.
fn Night.can_track(self, target: Target, way: Way, time: Int) -> Bool {
  if time <= way.tracked { return true }
  if way.reason is not none { return false }
  step = target.steps.last() else return true
  @mount.holds(way.end.mount, step.mount, @gap(step), time - way.tracked)
    and @rotator.holds(way.end.rotator, step.rotator, @gap(step), time - way.tracked)
}

// Returns all that --csv prints.
pub fn Night.choices_file(self, has_plan: Bool) -> Text {
  ways = if has_plan { @best_plan() } else { @choices().map(both => both.1) }
  var file = "number,target,mount,rotator,turning,tracking,outcome\n", run = Run { pose: @parked() }
  for i, target in @targets {
    turning = nearest_second(run.observe(self, target, ways[i]).time)
    file.add("{i + 1},M{target.name},")
    way = ways[i] else {
      file.add(",,,,out of reach\n")
      continue
    }

    tracking =
      last_passing(0, nearest_second(way.tracked), whole => @can_track(target, way, whole * 1000))
    file.add("{degrees(way.start.mount)},{degrees(way.start.rotator)},{turning},{tracking},")
    file.add(if way.reason is none { "finishes\n" } else { "stops\n" })
  }

  file
}
