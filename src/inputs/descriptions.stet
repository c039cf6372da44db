// Reads the telescope's description, which is JSON.
import json { Json }
import ../angles { Angle }
import ../axes { Axis, Speed }
import ../telescopes { Pose, Telescope }

data AxisEntry { low: Angle, high: Angle, speed: Speed, parked: Angle }
  where low < high, "needs low to be below high",
    low <= parked <= high, "needs parked to be from low to high"

data TelescopeFile { mount: AxisEntry, rotator: AxisEntry }
TelescopeFile is Json

fn AxisEntry.axis(self) -> Axis { Axis { low: @low, high: @high, speed: @speed } }

spec fn AxisEntry.describes(self, axis: Axis, parked: Angle) -> Bool {
  (axis.low, axis.high, axis.speed, parked) == (@low, @high, @speed, @parked)
}

// Returns the telescope, and where it stands at the start of the night.
pub fn read_telescope(description: Str) -> (Telescope, Pose) {
  claim if succeeds { result.0.allows(result.1) }
  claim fails == json.decode_strict<TelescopeFile> failed

  // The limits that everything else is proved to keep are the ones in the file.
  claim if succeeds {
    any json.decode_strict<TelescopeFile> returned file {
      file.mount.describes(result.0.mount, result.1.mount)
        and file.rotator.describes(result.0.rotator, result.1.rotator)
    }
  }

  TelescopeFile { mount, rotator } = json.decode_strict<TelescopeFile>(description)
  telescope = Telescope { mount: mount.axis(), rotator: rotator.axis() }
  (telescope, Pose { mount: mount.parked, rotator: rotator.parked })
}
