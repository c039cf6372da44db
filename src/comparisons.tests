import ./angles { Angle }
import ./axes { Axis, Speed }
import ./helpers { observation_of, telescope }
import ./inputs/descriptions { read_telescope }
import ./inputs/lists { read_night }
import ./model as exact
import ./old_rule { OldRule, WrongAnswer }
import ./tracks { Track }

const parked = Pose { mount: 240, rotator: 0 }

test "each rule carries on from where it left the telescope" {
  night = [observation_of([250, 280], [0, 0]), observation_of([180, 190], [0, 0])]
  comparison = compare(telescope, parked, night)
  expect comparison.requests.size == 2
  expect comparison.is_interruption_avoided(0) and not comparison.is_interruption_avoided(1)
  expect comparison.by_old[1]?.start.mount == 180
  expect comparison.by_new[1]?.start.mount == -180
  expect comparison.by_new[1]?.turning == 50
}

test "an interruption that both rules meet isn't counted as avoided" {
  night = [observation_of([0, 170, 340], [0, 0, 0])]
  expect not compare(telescope, parked, night).is_interruption_avoided(0)
}

test "an impossible answer from the C function is refused" {
  OldRule.shortest_turn.answer_next(each<Angle?>(251, 610, none))
  night = [observation_of([250], [0])]
  expect compare(telescope, parked, night) fails WrongAnswer { target: "Vega" }
}

// The model tries every pair of starts, and moves the telescope a second at a time. Directions and
// limits are hours on a clock face and samples are a minute apart, so tracking needs no division:
// its positions are in half degrees, which are minutes on that face.
type Hour = Int where 0 <= it <= 11
type Reach = Int where 1 <= it <= 13
type Step = Int where -5 <= it <= 5
type Slowness = Int where 0 <= it <= 4

data ModelAxis { below: Reach, above: Reach, slowness: Slowness }
data ModelTarget { mount: Hour, rotator: Hour, steps: List<(Step, Step)> }
data ModelAttempt { start: (Int, Int), seconds: Int, is_finished: Bool, end: (Int, Int) }
data Model { mount: ModelAxis, rotator: ModelAxis }

fn ModelAxis.has(self, position: Int) -> Bool { -60 * @below <= position <= 60 * @above }

// In half degrees a second. With no slowness, an axis just keeps up with the largest step.
fn ModelAxis.speed(self) -> Int { 5 - @slowness }

fn ModelAxis.turning(self, distance: Int) -> Int { (1000 * distance.abs()).ceil_div(@speed()) }

fn Model.has(self, pose: (Int, Int)) -> Bool { @mount.has(pose.0) and @rotator.has(pose.1) }

fn Model.follow(self, target: ModelTarget, start: (Int, Int)) -> ModelAttempt {
  var end = start, seconds = 0
  for (mount_step, rotator_step) in target.steps {
    for _ in 0..60 {
      next = (end.0 + mount_step, end.1 + rotator_step)
      if not @has(next)
          or mount_step.abs() > @mount.speed()
          or rotator_step.abs() > @rotator.speed() {
        return ModelAttempt { start, seconds, is_finished: false, end }
      }

      end = next
      seconds += 1
    }
  }

  ModelAttempt { start, seconds, is_finished: true, end }
}

// Lists every way to start, with the nearest first, and then the lowest.
fn Model.ways(self, target: ModelTarget, from: (Int, Int)) -> List<ModelAttempt> {
  var ways = List<ModelAttempt>()
  for mount_turns in -2..=2 {
    for rotator_turns in -2..=2 {
      start = (60 * target.mount + 720 * mount_turns, 60 * target.rotator + 720 * rotator_turns)
      if @has(start) { ways.push(@follow(target, start)) }
    }
  }

  ways.sorted_by(way => (way.start.0 - from.0).abs() + (way.start.1 - from.1).abs())
}

fn ModelAxis.real(self) -> Axis {
  Axis {
    low: Angle(-30 * @below),
    high: Angle(30 * @above),
    speed: Speed.units(500_000 * @speed()),
  }
}

fn ModelTarget.real(self) -> Observation {
  var mount = Track.new(Angle(30 * @mount)), rotator = Track.new(Angle(30 * @rotator))
  var hours: (Int, Int) = (@mount, @rotator)
  for (mount_step, rotator_step) in @steps {
    hours = (hours.0 + mount_step, hours.1 + rotator_step)
    mount.add(mount.duration() + 60, Angle(30 * hours.0.floor_mod(12)))
    rotator.add(rotator.duration() + 60, Angle(30 * hours.1.floor_mod(12)))
  }

  Observation { target: "Vega", mount, rotator }
}

fn pose_of(halves: (Int, Int)) -> Pose {
  Pose { mount: Angle.units(500_000 * halves.0), rotator: Angle.units(500_000 * halves.1) }
}

// Compares an attempt with the model's, and moves the model's telescope to where it ends.
fn Model.expect_same(self, actual: Attempt?, expected: ModelAttempt?, edit pose: (Int, Int)) {
  expect (actual is none) == (expected is none)
  (some(real), some(way)) = (actual, expected) else return
  expect real.start == pose_of(way.start) and real.end == pose_of(way.end)
  expect real.tracked.units == 1000 * way.seconds and (real.stop is none) == way.is_finished
  expect real.turning.units
    == max(@mount.turning(way.start.0 - pose.0), @rotator.turning(way.start.1 - pose.1))
  pose = way.end
}

test "a night agrees with a model" (drawn: Model, targets: List<ModelTarget>) {
  // Slow axes end many tracks before they meet a limit, so each night is tried at full speed too.
  var model = drawn
  if each(false, true) {
    model.mount.slowness = 0
    model.rotator.slowness = 0
  }

  real = Telescope { mount: model.mount.real(), rotator: model.rotator.real() }
  comparison = compare(real, pose_of((0, 0)), targets.map(target => target.real()))
  var old_pose = (0, 0), new_pose = (0, 0)
  for i, target in targets {
    nearest = model.ways(target, old_pose).first()
    longest = model.ways(target, new_pose).min_by(way => (not way.is_finished, -way.seconds))
    model.expect_same(comparison.by_old[i], nearest, edit old_pose)
    model.expect_same(comparison.by_new[i], longest, edit new_pose)
  }
}

fn in_millionths(pose: Pose) -> exact.Pose {
  exact.Pose { mount: pose.mount.units, rotator: pose.rotator.units }
}

fn as_way(outcome: Attempt?) -> exact.Way? {
  Attempt { start, tracked, stop, end, .. } = try outcome
  exact.Way {
    start: in_millionths(start),
    tracked: tracked.units,
    reason: stop.map(stopped => "{stopped.reason}"),
    end: in_millionths(end),
  }
}

// The report doesn't show where an exposure ends, so it can hide a rounding error there.
test "with odd angles and times, each attempt ends just where a model's does" (night: exact.Night) {
  (real, start) = read_telescope(night.telescope_file())
  comparison = compare(real, start, read_night(night.list_file()))
  choices = night.choices()
  expect comparison.by_old.map(as_way) == choices.map(both => both.0)
  expect comparison.by_new.map(as_way) == choices.map(both => both.1)
}
