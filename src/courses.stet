// What the plan chooses among: every start that lasts as long as any can, and where it leads.
import ./angles { Angle }
import ./axes { Axis }
import ./observations { Observation }
import ./telescopes { Pose, Telescope }
import ./tracks { Elapsed, Track }

// Where tracking starts, and where it leaves the telescope.
pub data Course { start: Pose, end: Pose }

// The same, for one axis.
data AxisCourse { start: Angle, end: Angle }

// Where tracking from a start within the limits leaves the telescope.
pub spec fn end_from(telescope: Telescope, observation: Observation, start: Pose) -> Pose {
  if not telescope.allows(start) { return start }
  time = telescope.tracking_time(observation, start)
  Pose {
    mount: telescope.mount.position_after(observation.mount, start.mount, time),
    rotator: telescope.rotator.position_after(observation.rotator, start.rotator, time),
  }
}

// Returns the course from each start that lasts as long as any can. There's none if the target is
// out of reach.
pub fn longest_courses(telescope: Telescope, observation: Observation) -> List<Course> {
  claim every course in result {
    telescope.is_longest_start(observation, course.start)
      and course.end == end_from(telescope, observation, course.start)
  }

  claim every start: Pose {
    if telescope.is_longest_start(observation, start) {
      any course in result { course.start == start }
    }
  }

  claim result.is_empty() == every start: Pose { not telescope.can_start_at(observation, start) }

  needed = telescope.longest_tracking_time(observation) else return []

  // A track may be long, so it's followed once for each start of an axis, and not for each pair.
  mounts = axis_courses(telescope.mount, observation.mount, needed)
  rotators = axis_courses(telescope.rotator, observation.rotator, needed)
  prove every start: Pose {
    if telescope.is_longest_start(observation, start) {
      telescope.mount.lasts_from(observation.mount, start.mount, needed)
        and telescope.rotator.lasts_from(observation.rotator, start.rotator, needed)
    }
  }

  pairings(mounts, rotators)
}

fn pairings(mounts: [AxisCourse], rotators: [AxisCourse]) -> List<Course> {
  claim every course in result {
    mounts.has(AxisCourse { start: course.start.mount, end: course.end.mount })
      and rotators.has(AxisCourse { start: course.start.rotator, end: course.end.rotator })
  }

  claim every mount in mounts {
    every rotator in rotators {
      any course in result {
        course.start == Pose { mount: mount.start, rotator: rotator.start }
      }
    }
  }

  mounts.flat_map(mount => rotators.map(rotator => Course {
    start: Pose { mount: mount.start, rotator: rotator.start },
    end: Pose { mount: mount.end, rotator: rotator.end },
  }))
}

// Returns the course from each start that's within the axis's limits for this time.
fn axis_courses(axis: Axis, track: Track, time: Elapsed) -> List<AxisCourse> {
  claim every course in result {
    axis.lasts_from(track, course.start, time)
      and course.end == axis.position_after(track, course.start, time)
  }

  claim every start: Angle {
    if axis.lasts_from(track, start, time) {
      any course in result { course.start == start }
    }
  }

  axis.lasting_starts(track, time)
    .map(start => AxisCourse { start, end: axis.position_after(track, start, time) })
}
