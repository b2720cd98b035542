// The camera, gain, offset and binning that a frame was captured with.
import ./facts { Fact, Gain, Level }

// No frame has to state any of them.
pub data Settings {
  camera: Text? = none,
  gain: Gain? = none,
  offset: Level? = none,
  binning: Level? = none,
}

// The terms that claims use. They call none of the code, so a slip there can't change them.

pub spec fn Settings.states(self, fact: Fact) -> Bool {
  match fact {
    :camera(name) => @camera == name
    :gain(gain) => @gain == gain
    :offset(level) => @offset == level
    :binning(level) => @binning == level
    else => false
  }
}
