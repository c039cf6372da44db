import ./axes { Axis, Speed }
import ./helpers { frame, narrow_rotator, telescope }

fn starts(on: Telescope, parked: (Angle, Angle), night: [Observation]) -> List<(Angle, Angle)> {
  plan(on, Pose { mount: parked.0, rotator: parked.1 }, night)
    .filter_map(outcome => outcome.map(made => (made.start.mount, made.start.rotator)))
}

test "a sequence is kept whole, even if that takes more turning" {
  first = frame("A", [250, 260], [0, 0])
  expect starts(telescope, (260, 0), [first, frame("A", [262, 275], [0, 0])])
    == [(-110, 0), (-98, 0)]
  expect starts(telescope, (260, 0), [first, frame("B", [262, 275], [0, 0])])
    == [(250, 0), (-98, 0)]
}

test "a target that's out of reach neither ends a sequence nor begins one" {
  skipped = frame(each("A", "B"), [0], [180])
  last = frame("A", [262, 275], [0, 0])
  expect starts(narrow_rotator, (260, 0), [frame("A", [250, 260], [0, 0]), skipped, last])
    == [(-110, 0), (-98, 0)]
  expect starts(narrow_rotator, (260, 0), [frame("B", [250, 260], [0, 0]), skipped, last])
    == [(250, 0), (-98, 0)]
}

test "a sequence is broken if that gains a millisecond of tracking" {
  night = [frame("A", [80, 250], [0, 0]), frame("A", [250, 270.000001], [0, 0])]
  expect starts(telescope, (0, 0), night) == [(80, 0), (-110, 0)]
}

test "the reason for a choice may lie at the far end of the night" {
  frames = List.filled(1000, frame("A", [250], [0]))
  expect starts(telescope, (250, 0), frames).all(start => start == (250, 0))
  expect starts(telescope, (250, 0), frames + [frame("A", [250, 280], [0, 0])])
    .all(start => start == (-110, 0))
}

test "an axis goes the long way while the other turns, but only if that saves something" {
  first = frame("A", [0], [190])
  expect starts(telescope, (180, 0), [first, frame("B", [10], [150])]) == [(0, 190), (10, 150)]
  expect starts(telescope, (180, 0), [first, frame("B", [80], [30])]) == [(0, 190), (80, 30)]
  expect starts(telescope, (180, 0), [first, frame("B", [80], [-30])]) == [(0, -170), (80, -30)]
  expect starts(telescope, (180, 0), [first]) == [(0, -170)]
}

test "a night with nothing in reach has no attempts" {
  night = List.filled(each(0..3), frame("A", [0], [180]))
  expect plan(narrow_rotator, Pose { mount: 0, rotator: 0 }, night)
    == List<Attempt?>.filled(night.size, none)
}

// These nights are small enough to try every plan. Their angles are multiples of 60°, so that many
// plans tie, and many turns are exactly 180°. An axis has up to three starts.
type Sixths = Int where -2 <= it <= 3
type Reach = Int where 1 <= it <= 8
type Rate = Int where 1 <= it <= 3
type Drift = Int where -2 <= it <= 2

data SmallAxis { below: Reach, above: Reach, rate: Rate }
data SmallTarget { is_vega: Bool, first: (Sixths, Sixths), drift: (Drift, Drift) }
type SmallNight = List<SmallTarget> where it.size <= 5

fn SmallAxis.real(self) -> Axis {
  Axis { low: Angle(-60 * @below), high: Angle(60 * @above), speed: Speed(@rate) }
}

fn SmallTarget.real(self) -> Observation {
  frame(
    if @is_vega { "Vega" } else { "Deneb" },
    [Angle(60 * @first.0), Angle(60 * (@first.0 + @drift.0))],
    [Angle(60 * @first.1), Angle(60 * (@first.1 + @drift.1))],
  )
}

// One plan's night so far. `ties` has the figures that settle a tie, in the order that they count.
data Trial {
  pose: Pose,
  target: Text = "",
  outcomes: List<Attempt?> = [],
  breaks: Int = 0,
  turning: Seconds = 0,
  ties: List<Int> = [],
}

fn Trial.then(self, target: Str, made: Attempt) -> Trial {
  mount = (made.start.mount - @pose.mount).abs()
  rotator = (made.start.rotator - @pose.rotator).abs()
  Trial {
    pose: made.end,
    target,
    outcomes: @outcomes + [made],
    breaks: @breaks + if target == @target and max(mount, rotator) > 180 { 1 } else { 0 },
    turning: @turning + made.turning,
    ties: @ties + [mount.units, made.start.mount.units, rotator.units, made.start.rotator.units],
  }
}

fn Trial.continuations(self, on: Telescope, observation: Observation) -> List<Trial> {
  from = Standing { pose: @pose, target: @target }
  attempts = on.mount.starts(observation.mount).flat_map(mount => {
    on.rotator.starts(observation.rotator)
      .map(rotator => attempt(on, observation, from, Pose { mount, rotator }))
  })

  longest = attempts.map(made => made.tracked).max()
    else return [Trial { ..self, outcomes: @outcomes + [none] }]
  attempts.filter(made => made.tracked == longest).map(made => @then(observation.target, made))
}

test "the plan is the best of all plans" (
  mount: SmallAxis,
  rotator: SmallAxis,
  targets: SmallNight,
) {
  drawn = Telescope { mount: mount.real(), rotator: rotator.real() }
  parked = Pose { mount: 0, rotator: 0 }
  night = targets.map(target => target.real())
  var trials: List<Trial> = [Trial { pose: parked }]
  for observation in night {
    trials = trials.flat_map(trial => trial.continuations(drawn, observation))
  }

  best = trials.min_by(trial => (trial.breaks, trial.turning, trial.ties[..]))
  expect best?.outcomes == plan(drawn, parked, night)
}
